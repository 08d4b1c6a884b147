# Notes

## Open questions
- Should undoing a mark from an earlier lesson also leave the buttons of a lesson that's under way still? For now only that lesson's own marks do. If such an undo changes whether a habit was retired as the lesson began, its row moves into or out of the "retired" fold, since one that wakes needs a Clean button.

## Rules that must always hold
Who may see and do what:
- A **visitor** sees nothing but the forms for signing in, unless they have the wall link. Nobody joins without an invitation.
- The **wall link** tells nothing beyond each team's name, color and points, and can change nothing. It can't be guessed, and only a head tutor is sent it.
- A **learner** sees their own habits and their history, and each team's totals. They see nothing about any other learner, not even who is on their team. A total can still tell them something: on a team of two, the points that aren't mine are yours.
- A **tutor** sees every learner's habits, adds habits, sets them aside and brings them back, runs lessons and makes marks.
- A **head tutor** is a tutor who also manages the teams, the people and the wall link, and can load the sample school.
- Nobody can change the address of an account that has been accepted.
- "Send a new link" never adds, removes or changes a person, and mails only their current address.

The scoreboard:
1. A habit is retired exactly when it has been heard clean in three lessons since its last slip, by at least two tutors between them.
2. No tutor can retire a habit alone, and no single lesson can.
3. A team's score is the number of its learners' habits that are retired right now, even when two tutors tap at once. Every habit is worth one point, at any level.
4. A slip brings a retired creature back, and its history stays.
5. A learner never awards a point: they can't make or undo a mark, or change a habit, a lesson or a team.
6. A mark is in the name of the tutor who made it. Only they can undo it, and not even the head tutor can do it for them.
7. A mark is never rewritten. One that's undone stops counting, and stays in the history.
8. A mark is made during a lesson that the learner is in, and has the time of its tap. Any tutor's tap in such a lesson is accepted, except Clean on a habit that's set aside.
9. A learner is in one lesson at a time, and attends lessons in the order that they started. A lesson that was ended is never reopened, and none is under way once one of its learners is in a later one.
10. A learner is never given the same habit twice, which would score twice. Two are the same if their titles differ only in capitals, white space or invisible characters, or they have the same creature other than a Bicho. Invisible characters are those that Unicode calls default ignorable, and accents count. If older data already has two such titles, both habits can still be marked, have their examples reworded, and score.
11. A habit keeps its learner and its creature, and keeps its title for as long as any of its marks stands.
12. While a habit is set aside, it isn't retired and gains no clean mark.
13. Setting a habit aside or bringing it back changes no mark and no team's score, and a learner can do neither.
14. No habit is added at large or brought back while its learner has five at large, even when two tutors try at once. A habit is at large if it's neither retired nor set aside.
15. No mark in a discarded lesson counts toward any habit or score.
16. A discard happens whole or changes nothing, even if a tap arrives at the same moment.
17. Discarding a lesson changes no mark of any other lesson.
18. Undo never takes back an earlier mark in place of the tap that a tutor just made on that screen.

## Other rules that people will notice
- A lesson in which a habit slipped isn't a clean lesson, whichever was tapped first. So a habit that retires and slips in one lesson isn't shown as "Came back".
- Clean lessons needn't be on different days.
- Any tutor can join, add to or end a lesson that's under way. Two tutors in one lesson are two listeners, but one lesson.
- A learner can be taken out of a lesson only while none of their marks in it stands. It's then as if they hadn't been there, so they can join an earlier one that's still under way.
- From a tap until that screen shows it, or says that it failed, that habit's Undo is grayed out and does nothing. Clean, Slip and other habits' Undo still work.
- A lesson's Undo is refused, saying why, if that tutor has a later tap on the habit in that lesson which the screen hasn't heard of. A habit's history can undo any of their marks.
- A lesson that nobody ends is over after three hours.
- Once a lesson is over, its marks can still be undone, but its Undo asks first, naming the kind of mark, the habit and the learner. Confirming undoes that mark alone, and canceling changes nothing. During a lesson, Undo and "Set aside" each take one press.
- Only the tutor who started a lesson can discard it, and only while it's under way and no other tutor's mark stands in it. They're asked first, and told how many marks will be undone. A refusal says why. Discarding it again is accepted and changes nothing.
- A discard undoes all of the lesson's marks in one step, as undos do, and each history shows them as undone. So a habit that's set aside leaves there only if it's retired once they're all undone. Habits that were added, reworded, set aside or brought back meanwhile aren't put back.
- A discarded lesson is over for good, and its screen says at once that it was discarded. It's left out of "Recent lessons", and uses none of its six places. Its learners are taken out of it, so they can join an earlier one that's still under way.
- If the server's clock is set back, a lesson that had run out gets that time back, unless one of its learners is in a later lesson.
- A relapse or an undo can take a learner past five at large.
- Any tutor can set aside a habit that isn't retired, in a lesson or outside one, and there's no limit on how many. It keeps its marks, progress and history. Any tutor can bring it back, and nothing comes back by itself. Setting aside one that's already aside, or bringing back one that isn't, is accepted and changes nothing.
- A new habit can be added as set aside. With five at large that's the only choice, and the form says so beforehand.
- A habit that's set aside can slip, which restarts its count and leaves it aside. It's reworded and removed like any other. Giving it again is refused, saying that it's set aside.
- An undo that retires a habit that's set aside scores, and it's then no longer aside, so a later slip puts it at large.
- A habit's history shows each time that it was set aside, brought back or retired from there by an undo, with the tutor and the date. Adding it as set aside counts as setting it aside.
- Habits that are set aside are left out of a tutor's list before a lesson, and out of "Still to retire", "Need a second listener" and "Came back". Learners counts them and shows them apart, and they still count toward which mistake is listed first. A learner's page has them under "For later".
- During a lesson, a tutor can add a habit, set one aside or bring one back on its screen, which keeps the learners' names in view. Habits that are set aside are folded behind a line with their number, and so are those that were retired as it began. One that retires or comes back stays where it was. An ended lesson shows all that was marked in it.
- At 360 px or wider, no Clean, Slip or Undo in a lesson that's under way moves any Clean or Slip button, whichever tutor taps, and the hints stay readable. The one exception is an undo that retires a habit that's set aside. A team's name that doesn't fit on that screen is cut short.
- Any tutor can reword a habit's two examples at any time. A request that also changes a title that has to stay is refused whole, and the form says why beforehand.
- A habit can be removed only while none of its marks stands. Its undone marks go with it.
- A learner who is disabled has left: they are no longer offered for lessons or listed under Learners. Their team keeps their points.
- A tutor who has left keeps their marks, which stand, since nobody else can undo them.
- An address that has been invited can be invited again only with the same name, level and team. That changes nothing but the link.
- "Send a new link" ends that person's earlier links, and its message names the address that the new one goes to. If they've been withdrawn or disabled, or have accepted, it's refused, saying why, and nothing is mailed. An address that was freed can be invited again, as someone new.
- A head tutor can correct the address of anyone who hasn't accepted yet and isn't disabled. They keep their role, name, level, team, habits, marks and lessons. A new link goes to the new address, earlier links stop working, and the old address is free. An invalid address, or another account's, is refused and changes nothing.
- An invitation can't be withdrawn while that learner has habits.
- "This week" on the board counts the points that a team still has and won in the last seven days. A point that an undo wins is dated by its taps, and not by the undo.
- There's one wall link at most, and none at first. A head tutor can make it, copy it, replace it or switch it off. Nothing else ends it: not time, a restart, clearing the sample or its maker's leaving.
- Whoever opens the wall link sees the team board, moving live, with no sign-in and no menu. The board fills the screen. If that browser is signed in, the page warns of it and offers to sign out, staying on the board.
- A wall link that was replaced, switched off or made up shows only that it no longer works, also on a screen that's already open, and even in a browser that's signed in.
- Tutors choose their own names, and may share one. The head tutor chooses learners'.
- A team can't be given another's name, even with different capitals or invisible characters.
- A learner who changes team takes their points along. A team can be removed only while it has no learners.
- A learner's account never becomes a tutor's, nor a tutor's a learner's.
- A sample tutor can't be made a head tutor, since the sample's password is shared.
- The sample school loads only into a school with no teams. Real learners can't be invited until it has been cleared, which deletes every team, learner, lesson and habit, and the sample tutors.
