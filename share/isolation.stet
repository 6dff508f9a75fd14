// Keeps a name or a spot from rearranging the words around it. A browser would read two Arabic
// names and an arrow between them as one phrase, from right to left.

// For a sentence that has to be plain text. In markup, draw an `Isolated`.
pub fn isolated(text: Str) -> Text {
  inside = confined(text)
  if inside.chars.all(letter => letter < first_right_to_left) { return inside }
  "\u{2068}{inside}\u{2069}"
}

const first_right_to_left = '\u{590}'

// Removes what could break out of isolation, which a spot or an older name may have: the end of a
// paragraph, or isolating marks of its own.
pub fn confined(text: Str) -> Text {
  var kept = ""
  for letter in text.chars {
    match letter {
      '\n' | '\r' | '\u{1c}'..='\u{1e}' | '\u{85}' | '\u{2029}' => kept.push(' ')
      '\u{2066}'..='\u{2069}' => {}
      else => kept.push_char(letter)
    }
  }

  kept
}

expect isolated("Zoë") == "Zoë" and isolated("عمر") == "\u{2068}عمر\u{2069}"
expect isolated("A\u{2029}\u{2069}\u{202e}nn") == "\u{2068}A \u{202e}nn\u{2069}"
