// The rows that the server saves, and their indexes. state.stet has the tables, and a stay is in
// stay_life.stet.
import time { Date }
import server/store
import ../share/sky { Details }
import ./naming

// A sight's id, and then a guest's.
pub type SightAndGuest = (Text, Text)

// A sight that's out of season keeps its drawing and its wishes, but nobody is paired for it.
pub data Sight { details: Details, is_in_season: Bool = true }
pub data SightIndexes { name_key: store.Index<Text> }

pub SightIndexes is store.Indexes<Text, Sight> {
  fn add_keys(edit self, _id: Text, sight: Sight) {
    // This isn't unique, since an earlier release may have saved two sights with one key.
    @name_key.add(naming.key(sight.details.name))
  }
}

// Where a guest can be found after dark.
pub type Spot = Text where it.char_count() <= 120, "Keep this to 120 characters."

// How one guest came to know one sight. `steps` counts the lessons between them and the guide,
// including this one, so it's 1 if a guide taught them herself.
pub data Lesson {
  teacher_id: Text,
  steps: Size,
  night: Date,
  ended_wish: Wish? = none,  // The learner gets this back if the lesson is undone.
} where steps >= 1

pub fn Lesson.is_from_guide(self) -> Bool { @steps == 1 }

pub data LessonIndexes {
  guide: store.Index<Text>,
  guest_teacher: store.Index<SightAndGuest>,
  teacher_and_night: store.Index<(Text, Int)>,  // The night is a day number.
}

pub LessonIndexes is store.Indexes<SightAndGuest, Lesson> {
  fn add_keys(edit self, key: SightAndGuest, lesson: Lesson) {
    @teacher_and_night.add((lesson.teacher_id, lesson.night.day_number()))
    if lesson.is_from_guide() {
      @guide.add(lesson.teacher_id)
    } else {
      @guest_teacher.add((key.0, lesson.teacher_id))
    }
  }
}

pub data Wish {
  // This counts up for each sight, so that equally good teachers can take turns.
  turn: Size,
  passed_over: List<Text> = [],  // The teachers whom this guest would rather not be offered again.

  // This counts up over all sights, so an older wish has a lower one. The default is for the wishes
  // that were saved before they were numbered.
  number: Size = 0,
}
