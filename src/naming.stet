// Names: what a person is called, how that's changed, and what a new name may be, a sight's too.
// access.stet says who may change another's.
import calls { Edit }
import unicode
import ./state { State }

// A form shows the message that follows each `where`.
pub type UserName = Text
  where not it.is_blank() and it.char_count() <= 100, "Enter a name of up to 100 characters."

pub fn name_of(db: State, user_id: Str) -> Text { db.names.get(user_id) else "" }

// ## Changing a name

// Everything else is saved under a person's id, so this is all that has to change.
pub fn rename(edit db: State, id: Str, change: Edit<UserName>, now: Moment) -> UserName {
  saved = db.names.get(id) else fail calls.not_found("There's no such account.")
  if db.is_drawn(id) and not db.is_here(id, db.tonight(now)) {
    fail calls.invalid("This name is in a drawing from a stay that's over, so it can't be changed.")
  }

  name = change.over(saved)
  if name != saved { check_is_fit(name) }
  db.names.put(id, name)
  name
}

pub spec fn is_same_but_for_name(before: State, after: State, id: Str) -> Bool {
  identical(after, State { ..before, names: after.names }) and every other: Text {
    other == id or after.names.row(other) == before.names.row(other)
  }
}

// `over` fails if the name has changed since the form showed it.
pub spec fn could_rename(db: State, id: Str, change: Edit<UserName>, now: Moment) -> Bool {
  db.names.row(id) is some(saved)
    and change.over(saved) returns name
    and (name == saved or is_fit(name))
    and (db.is_here(id, db.tonight(now)) or not db.is_drawn(id))
}

pub spec fn is_renamed(before: State, after: State, id: Str, change: Edit<UserName>) -> Bool {
  before.names.row(id) is some(saved)
    and change.over(saved) returns name
    and after.names.row(id) == name
}

// ## What a new name may be

// This isn't in a name's type, since those that were saved earlier have to go on working.
pub fn is_fit(name: Str) -> Bool { not has_control(name) and not key(name).is_empty() }

pub fn check_is_fit(name: Str) {
  claim succeeds == is_fit(name)

  if has_control(name) {
    reason = "A name can't have a line break, a control character or a direction override."
    fail calls.invalid(reason, field: "name")
  }

  if key(name).is_empty() {
    fail calls.invalid("Enter a name that can be seen.", field: "name")
  }
}

fn has_control(name: Str) -> Bool {
  name.chars.any(letter => match letter {
    '\u{2028}' | '\u{2029}' => true  // The line breaks that aren't control characters.
    '\u{202a}'..='\u{202e}' | '\u{2066}'..='\u{2069}' => true  // These set the direction of text.
    else => is_control(letter)
  })
}

fn is_control(letter: Char) -> Bool { unicode.category(letter) is :control }

// Braille's empty cell, which Unicode doesn't count as a space.
const blank_cell = '\u{2800}'

// Two names have the same key if they differ only in capitals, in invisible characters or in the
// spaces between their words. It's empty if nothing in the name can be seen.
pub fn key(name: Str) -> Text {
  var seen = ""
  for letter in name.chars {
    if letter.is_space() or letter == blank_cell {
      seen.push(' ')
    } else if not (is_control(letter) or unicode.is_default_ignorable(letter)) {
      seen.push_char(letter)
    }
  }

  unicode.name_key(unicode.words(seen).join(" "))
}
