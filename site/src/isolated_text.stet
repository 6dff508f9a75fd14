import ../../share/isolation { confined }

// Draws a name or a spot beside other words, so that it can't rearrange them.
pub view Isolated(text: Str) { <bdi>{confined(text)}</bdi> }
