// The retirement rule. Whether a habit is retired is never saved. It's worked out from the habit's
// marks, so an undo or a relapse can't leave it out of date.
import ../share/goal { lessons_needed, listeners_needed }

// Lessons are numbered in the order that they start.
pub type LessonNumber = Int where it >= 1

pub type MarkKind = clean | slip

pub data Mark {
  kind: MarkKind,
  tutor_id: Text,
  lesson: LessonNumber,
  at: Moment,
  is_undone: Bool = false,
}

// How far a habit has come, by its marks alone. So `:at_large` only means that it lacks clean
// lessons, and it may be set aside. Everywhere else, "at large" means `Habit.is_at_large`. The case
// keeps its name because replies have it.
pub type Stage = at_large | needs_second_listener | retired

// The lessons in which a habit has been heard clean since it last slipped, and the ids of the
// tutors who heard it.
pub data Streak { lessons: List<Int>, listeners: List<Text> }

pub fn Mark.stands_as(self, kind: MarkKind) -> Bool { @kind == kind and not @is_undone }

pub fn Mark.stands_in(self, lesson: Int) -> Bool { @lesson == lesson and not @is_undone }

pub fn streak(marks: [Mark]) -> Streak {
  claim every mark in marks {
    if counts(mark, marks) {
      result.lessons.has(mark.lesson) and result.listeners.has(mark.tutor_id)
    }
  }

  claim every lesson in result.lessons {
    any mark in marks { counts(mark, marks) and mark.lesson == lesson }
  }

  claim every id in result.listeners {
    any mark in marks { counts(mark, marks) and mark.tutor_id == id }
  }

  claim has_no_repeats(result.lessons) and has_no_repeats(result.listeners)

  heard = since_last_slip(marks)
  Streak {
    lessons: distinct(heard.map(mark => Int(mark.lesson))),
    listeners: distinct(heard.map(mark => mark.tutor_id)),
  }
}

pub fn stage(marks: [Mark]) -> Stage {
  claim (result is :retired) == meets_the_rule(marks)
  claim (result is :needs_second_listener)
    == (has_three_lessons(marks) and not has_two_tutors(marks))

  Streak { lessons, listeners } = streak(marks)
  prove if lessons.size >= 3 {
    lessons[0] != lessons[1] and lessons[1] != lessons[2] and lessons[0] != lessons[2]
  }

  prove if lessons.size >= 3 {
    lessons.has(lessons[0]) and lessons.has(lessons[1]) and lessons.has(lessons[2])
  }

  prove (lessons.size >= lessons_needed) == has_three_lessons(marks)
  prove (listeners.size >= listeners_needed) == has_two_tutors(marks)
  if lessons.size < lessons_needed { return :at_large }
  if listeners.size < listeners_needed { :needs_second_listener } else { :retired }
}

pub fn is_retired(marks: [Mark]) -> Bool {
  claim result == meets_the_rule(marks)

  stage(marks) is :retired
}

pub fn was_retired_before(marks: [Mark], lesson: Int) -> Bool {
  is_retired(marks.filter(mark => mark.lesson < lesson))
}

// Whether a slip has ever woken it up.
pub fn has_relapsed(marks: [Mark]) -> Bool {
  claim result == any mark in marks {
    mark.stands_as(:slip) and was_retired_before(marks, mark.lesson)
  }

  // A lesson can have any number of slips, so each lesson is tried just once.
  slips = marks.filter(mark => mark.stands_as(:slip))
  distinct(slips.map(mark => Int(mark.lesson))).any(lesson => was_retired_before(marks, lesson))
}

// Whether it would retire if this tutor heard it clean in this lesson.
pub fn would_retire(marks: [Mark], tutor_id: Str, lesson: LessonNumber) -> Bool {
  spec tap = Mark { kind: :clean, tutor_id, lesson, at: Moment.epoch() }
  claim result == (not meets_the_rule(marks) and meets_the_rule(marks + [tap]))
  claim if every mark in marks { mark.is_undone or mark.lesson < lesson } {
    result == is_one_tap_away(marks, tutor_id)
  }

  heard = Mark { kind: :clean, tutor_id, lesson, at: Moment.epoch() }
  not is_retired(marks) and is_retired(marks + [heard])
}

// When the tap was made that completed a retired habit's streak.
pub fn retired_at(marks: [Mark]) -> Moment {
  proved require meets_the_rule(marks)

  // The board asks this of every retired habit, so a panic would blank it for everyone.
  claim never panics
  claim any mark in marks { counts(mark, marks) and mark.at == result }

  heard = since_last_slip(marks)
  prove every mark in heard { counts(mark, heard) }
  prove every mark in marks {
    if counts(mark, marks) { heard.has(mark) }
  }

  prove has_three_lessons(heard) and has_two_tutors(heard)
  prove identical(heard[..heard.size], heard[..])

  // None of these is a slip, so once the first so many are enough, any more are too.
  var too_few = 0, enough = heard.size
  while enough - too_few > 1 {
    invariant 0 <= too_few < enough <= heard.size
    invariant not meets_the_rule(heard[..too_few]) and meets_the_rule(heard[..enough])

    middle = (too_few + enough) / 2
    if is_retired(heard[..middle]) { enough = middle } else { too_few = middle }
  }

  heard[too_few].at
}

fn since_last_slip(marks: [Mark]) -> List<Mark> {
  slipped_in = last_slip(marks)
  marks.filter(mark => mark.stands_as(:clean) and mark.lesson > slipped_in)
}

// The latest lesson with a slip that stands, or 0 if there's none.
fn last_slip(marks: [Mark]) -> Int {
  claim every mark in marks {
    if mark.stands_as(:slip) { mark.lesson <= result }
  }

  claim result == 0 or any mark in marks { mark.stands_as(:slip) and mark.lesson == result }

  var latest = 0
  for mark in marks {
    if mark.stands_as(:slip) { latest = max(latest, mark.lesson) }
  }

  latest
}

fn distinct<T: Equal + Copy + Owned>(items: [T]) -> List<T> {
  claim every item in items { result.has(item) }
  claim every item in result { items.has(item) }
  claim has_no_repeats(result)

  var seen = List<T>()
  for item in items {
    if not seen.has(item) { seen.push(item) }
  }

  seen
}

spec fn has_no_repeats<T: Equal>(items: [T]) -> Bool {
  every i in 0..items.size {
    every j in 0..i { items[i] != items[j] }
  }
}

// ## The rule as NOTES.md words it
// These share nothing with the code above, which is proved to agree with them.

pub spec fn meets_the_rule(marks: [Mark]) -> Bool {
  has_three_lessons(marks) and has_two_tutors(marks)
}

// It has its three lessons, and only one tutor, who isn't this one, has heard it.
pub spec fn awaits_listener(marks: [Mark], tutor_id: Text) -> Bool {
  has_three_lessons(marks) and not has_two_tutors(marks) and every mark in marks {
    if counts(mark, marks) { mark.tutor_id != tutor_id }
  }
}

// A clean use that this tutor hears in a new lesson is all that it lacks.
pub spec fn is_one_tap_away(marks: [Mark], tutor_id: Text) -> Bool {
  not meets_the_rule(marks)
    and has_two_lessons(marks)
    and any mark in marks { counts(mark, marks) and mark.tutor_id != tutor_id }
}

spec fn counts(mark: Mark, marks: [Mark]) -> Bool {
  mark.kind is :clean and not mark.is_undone and every other in marks {
    if other.kind is :slip and not other.is_undone { other.lesson < mark.lesson }
  }
}

spec fn has_two_lessons(marks: [Mark]) -> Bool {
  any a in marks {
    any b in marks {
      counts(a, marks) and counts(b, marks) and a.lesson != b.lesson
    }
  }
}

spec fn has_three_lessons(marks: [Mark]) -> Bool {
  any a in marks {
    any b in marks {
      any c in marks {
        counts(a, marks)
          and counts(b, marks)
          and counts(c, marks)
          and a.lesson != b.lesson
          and b.lesson != c.lesson
          and a.lesson != c.lesson
      }
    }
  }
}

spec fn has_two_tutors(marks: [Mark]) -> Bool {
  any a in marks {
    any b in marks {
      counts(a, marks) and counts(b, marks) and a.tutor_id != b.tutor_id
    }
  }
}

// ## What must never happen

pub proof fn no_tutor_retires_a_habit_alone(marks: [Mark], tutor_id: Text) {
  require every mark in marks { mark.tutor_id == tutor_id or mark.is_undone }
  claim not is_retired(marks)
}

pub proof fn no_lesson_retires_a_habit_alone(marks: [Mark], lesson: Int) {
  require every mark in marks { mark.lesson == lesson or mark.is_undone }
  claim not is_retired(marks)
}

pub proof fn a_habit_that_has_just_slipped_is_at_large(marks: [Mark], slip: Mark) {
  require marks.has(slip) and slip.kind is :slip and not slip.is_undone
  require every mark in marks { mark.lesson <= slip.lesson }
  claim stage(marks) is :at_large
}

// No habit is stuck waiting: any tutor who hasn't heard it yet can retire it with one tap.
pub proof fn a_second_listener_is_all_that_it_needs(
  marks: [Mark],
  tutor_id: Text,
  lesson: LessonNumber,
) {
  require stage(marks) is :needs_second_listener and not streak(marks).listeners.has(tutor_id)
  require every mark in marks { mark.lesson <= lesson }
  claim would_retire(marks, tutor_id, lesson)
}

// So when two tutors tap at once, it doesn't matter whose tap arrives first.
pub proof fn the_order_of_taps_makes_no_difference(marks: [Mark], reordered: [Mark]) {
  require every mark in marks { reordered.has(mark) }
  require every mark in reordered { marks.has(mark) }
  claim stage(marks) == stage(reordered)
}
