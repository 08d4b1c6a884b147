// What the Clean, Slip and Undo buttons do. A row may show another mark by the time that a question
// is answered, so each of these keeps the card and the mark that it was given.
import widgets/dialog
import widgets/toasts
import ../../src/cards { Card }
import ../../src/marks { Effect }
import ../../src/retirement { LessonNumber, MarkKind }
import ../../src/room { OwnMark }

pub fn tap(take card: Card, lesson: LessonNumber, kind: MarkKind) {
  receipt = await Server.marks.add(card.id, lesson, kind)
  announce(card, receipt.effect)
}

// A lesson's Undo means "my last tap", and its screen may have missed one. So this has the server
// refuse if the tutor has tapped the habit again since `mark`.
pub fn undo_last_tap(take card: Card, mark: OwnMark, is_under_way: Bool) {
  what = if mark.kind is :clean { "clean mark" } else { "slip" }
  question: Text = "Undo your {what} on “{card.wording.title}” for {card.learner_name}?"
  if is_under_way or await confirm_undo(question) {
    announce(card, await Server.marks.undo(card.id, mark.position, only_if_latest: true))
  }
}

// A history's Undo is beside the mark that it means, so later taps make no difference.
pub fn undo_chosen_mark(take card: Card, position: Int) {
  if await confirm_undo("Undo this mark?") {
    announce(card, await Server.marks.undo(card.id, position))
  }
}

fn confirm_undo(take question: Text) -> Bool {
  await dialog.confirm(question, detail: "It will stop counting, for good.", accept: "Undo it")
}

fn announce(card: Card, effect: Effect) {
  creature = "{card.learner_name}'s {card.creature.label}"
  match effect {
    :noted => {}
    :retired => toasts.show("{creature} has retired. That's a point for the team!", kind: :success)
    :revived =>
      toasts.show("{creature} is awake again, and the team's point is gone.", kind: :warning)
  }
}
