import ../../share/direction { confined }

// Draws a name or a spot beside other words, so that it can't rearrange them.
pub view Name(text: Str) { <bdi>{confined(text)}</bdi> }
