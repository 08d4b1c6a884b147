import tasks

// Builds marks from words such as "m1" for Marta hearing it clean in lesson 1, "p2!" for a slip
// that Pablo heard in lesson 2, and "(m3)" for a mark that was undone.
pub fn marks_from(script: Str) -> List<Mark> {
  script.words().list().map(word => {
    letters = word.replace("(", "").replace(")", "").replace("!", "")
    Mark {
      kind: if word.has('!') { :slip } else { :clean },
      tutor_id: letters.first_bytes(1),
      lesson: letters[1..].to_int() else panic("a word ends in its lesson"),
      at: Moment.epoch(),
      is_undone: word.has('('),
    }
  })
}

fn stage_after(script: Str) -> Stage { stage(marks_from(script)) }

test "it takes three lessons and two tutors" {
  expect stage_after(each("", "m1", "m1 p2")) is :at_large
  expect stage_after(each("m1 m2 m3", "m1 m2 m3 m4 m5")) is :needs_second_listener
  expect stage_after(each("m1 m2 p3", "m1 p1 m2 m3", "m1 m2 m3 m4 p9")) is :retired
}

test "many taps or many tutors in one lesson are still one lesson" {
  expect stage_after(each("m1 m1 m1 p2", "m1 p1 l1 m2 p2")) is :at_large
}

test "a slip starts both counts again" {
  expect stage_after("m1 m2 p3 m4!") is :at_large
  expect stage_after("p1 p2 p3! m4 m5 m6") is :needs_second_listener
  expect stage_after("m1 m2 p3 m4! m5 p6 m7") is :retired
  expect streak(marks_from("p1 m2! l3 m3 l4")) == Streak { lessons: [3, 4], listeners: ["l", "m"] }
}

test "a lesson with a slip isn't clean, whichever came first" {
  expect stage_after(each("m1! m1 m2 p3", "m1 m1! m2 p3", "m1 m2 m3! p3")) is :at_large
}

test "an undone mark counts for nothing" {
  expect stage_after("m1 m2 p3 (m4!)") is :retired
  expect stage_after("m1 m2 (p3)") is :at_large
  expect stage_after("m1 m2 m3 (p3)") is :needs_second_listener
}

test "a habit retires at the tap that completes its latest streak" {
  var marks = marks_from("m1 m2 p3 m4! m5 m6 m7 (p7) p8 p9")
  for i in 0..marks.size { marks[i].at = Moment.epoch() + 1h * i }
  expect retired_at(marks) == Moment.epoch() + 8h
}

type Tutor = marta | pablo
type FewLessons = Int where 1 <= it <= 5

test "every retired habit has a tap that retired it" (taps: List<(Tutor, FewLessons, u8)>) {
  marks = taps.map(((tutor, lesson, chance)) => Mark {
    kind: if chance % 8 == 7 { :slip } else { :clean },
    tutor_id: tutor.name,
    lesson,
    at: Moment.epoch() + 1h * lesson,
    is_undone: chance % 5 == 4,
  })

  if is_retired(marks) {
    expect retired_at(marks) > Moment.epoch() + 1h * last_slip(marks)
  }
}

test "only a slip that stands, in a lesson after it retired, is a relapse" {
  expect has_relapsed(marks_from(each("m1 m2 p3 m4!", "m1 m2 p3 m4! m5 m6 p7")))
  expect not has_relapsed(marks_from(each("m1 m2 p3 (m4!)", "m1 m2 m3 m4!", "m1 m2 p3 m3!")))
}

// Every screen that shows a habit asks these, and marks are never removed.
test "a flood of taps doesn't slow the screens" {
  flood = marks_from(each("m1", "m1!", "(m1)"))[0]
  marks = List.filled(50_000, flood) + marks_from("m2 m3 p4")
  answers = tasks.isolated(
    limits: tasks.Limits { cpu: :total(5s) },
    () => (stage(marks), retired_at(marks), has_relapsed(marks), would_retire(marks, "p", 5)),
  )
  expect answers == (Stage.retired, Moment.epoch(), false, false)
}

test "nor does a flood of any mix of taps in one lesson" (taps: List<(Tutor, MarkKind, Bool)>) {
  pattern = taps.map(((tutor, kind, is_undone)) => {
    Mark { kind, tutor_id: tutor.name, lesson: 1, at: Moment.epoch(), is_undone }
  })

  if pattern.is_empty() { return }
  marks = List.filled_by(10_000, i => pattern[i % pattern.size]) + marks_from("m2 m3 p4")
  _ = tasks.isolated(
    limits: tasks.Limits { cpu: :total(100ms) },
    () => (stage(marks), retired_at(marks), has_relapsed(marks), would_retire(marks, "p", 5)),
  )
}
