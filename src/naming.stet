// What a new name may be, a person's or a sight's. This isn't in their types, since the names that
// were saved earlier have to go on working.
import calls
import unicode

pub fn is_fit(name: Str) -> Bool { not has_control(name) and not key(name).is_empty() }

pub fn check_is_fit(name: Str) {
  claim succeeds == is_fit(name)

  if has_control(name) {
    reason = "A name can't have a line break, a control character or a direction override."
    fail calls.invalid(reason, field: "name")
  }

  if key(name).is_empty() {
    fail calls.invalid("Enter a name that can be seen.", field: "name")
  }
}

fn has_control(name: Str) -> Bool {
  name.chars.any(letter => match letter {
    '\u{2028}' | '\u{2029}' => true  // The line breaks that aren't control characters.
    '\u{202a}'..='\u{202e}' | '\u{2066}'..='\u{2069}' => true  // These set the direction of text.
    else => is_control(letter)
  })
}

fn is_control(letter: Char) -> Bool { unicode.category(letter) is :control }

// Braille's empty cell, which Unicode doesn't count as a space.
const blank_cell = '\u{2800}'

// Two names have the same key if they differ only in capitals, in invisible characters or in the
// spaces between their words. It's empty if nothing in the name can be seen.
pub fn key(name: Str) -> Text {
  var seen = ""
  for letter in name.chars {
    if letter.is_space() or letter == blank_cell {
      seen.push(' ')
    } else if not (is_control(letter) or unicode.is_default_ignorable(letter)) {
      seen.push_char(letter)
    }
  }

  unicode.name_key(unicode.words(seen).join(" "))
}
