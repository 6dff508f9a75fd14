// What the server and the page both know about sights and teaching them.

pub table Kind  | label: Str {
  star          | "Star"
  constellation | "Constellation"
  planet        | "Planet"
  deep_sky      | "Deep sky"
}

// A form shows the message that follows each `where`.
pub type SightName = Text
  where not it.is_blank() and it.char_count() <= 60, "Enter a name of up to 60 characters."

pub type Directions = Text where it.char_count() <= 600, "Keep the directions to 600 characters."

// What a guide writes about a sight.
pub data Details { name: SightName, kind: Kind = :star, directions: Directions = "" }

// A sight blurs a little with each telling. So nobody who is more lessons from the guide than this
// is suggested as a teacher.
pub const furthest_teacher = 3

// The most lessons that a guest is asked to give in a night, over all sights.
pub type LessonLimit = Int where 1 <= it <= 20, "Enter a whole number from 1 to 20."

pub const first_lesson_limit = 4
