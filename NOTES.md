# Notes

## Rules that must always hold
Who may see and do what:
- A **visitor** sees nothing but the forms for signing in, unless they have the wall link. Nobody joins without an invitation.
- The **wall link** tells nothing beyond each team's name, color and points, and can change nothing. It can't be guessed, and only a head tutor is sent it.
- A **learner** sees their own habits and their history, and each team's totals. They see nothing about any other learner, not even who is on their team, though on a team of two the total tells them the other's points. They can't make or undo a mark, or change a habit, a lesson or a team.
- A **tutor** sees every learner's habits, adds habits, sets them aside and brings them back, runs lessons and makes marks.
- A **head tutor** is a tutor who also manages the teams, the people and the wall link, and can load the sample school.
- Nobody can change the address of an account that has been accepted.
- **"Send a new link"** never adds, removes or changes a person. It mails only their current address, which its message names, and ends their earlier links. If they've been withdrawn or disabled, or have accepted, it's refused, saying why, and nothing is mailed.

The scoreboard:
1. A habit is retired exactly when it has been heard clean in three lessons since its last slip, by at least two tutors between them. So no tutor and no lesson can retire it alone, and a slip brings it back, with its history.
2. A team's score is the number of its learners' habits that are retired right now, even when two tutors tap at once. Every habit is worth one point, at any level.
3. A mark is made during a lesson that the learner is in, has its tutor's name and the time of its tap, and is never rewritten. Any tutor's tap in such a lesson is accepted, except Clean on a habit that's set aside.
4. Only the tutor who made a mark can undo it, and not even the head tutor can do it for them. It then stops counting, and stays in the history. A lesson's Undo never takes back an earlier mark in place of the tap that the tutor just made on that screen.
5. A learner is in one lesson at a time, and attends lessons in the order that they started. A lesson that was ended is never reopened, and none is under way once one of its learners is in a later one.
6. A learner is never given the same habit twice, which would score twice. Two are the same if their titles differ only in capitals, white space or invisible characters, or they have the same creature other than a Bicho. Invisible characters are those that Unicode calls default ignorable, and accents count. If older data already has two such titles, both habits can still be marked, have their examples reworded, and score.
7. A habit keeps its learner and its creature, and keeps its title for as long as any of its marks stands.
8. Setting a habit aside or bringing it back changes no mark and no team's score. While it's aside, it isn't retired and gains no clean mark.
9. No habit is added at large or brought back while its learner has five at large, even when two tutors try at once. A habit is at large if it's neither retired nor set aside.
10. A discard undoes all of its lesson's marks, so that none counts toward a habit or a score, and changes no mark of another lesson. It happens whole or changes nothing, even if a tap arrives at the same moment.

## Other rules that people will notice
Lessons:
- A lesson in which a habit slipped isn't a clean lesson, whichever was tapped first. So a habit that retires and slips in one lesson isn't shown as "Came back". Clean lessons needn't be on different days.
- Any tutor can join, add to or end a lesson that's under way. Two tutors in one lesson are two listeners, but one lesson.
- A lesson that nobody ends is over after three hours. If the server's clock is set back, it gets that time back, unless one of its learners is in a later lesson.
- A learner can be taken out of a lesson only while none of their marks in it stands. It's then as if they hadn't been there, so they can join an earlier one that's still under way.
- During a lesson, a tutor can add a habit, set one aside or bring one back on its screen, which keeps the learners' names in view. Habits that are set aside are folded behind a line with their number, and so are those that were retired as it began. An ended lesson shows all that was marked in it.
- At 360 px or wider, no Clean, Slip or Undo in a lesson that's under way moves any of its Clean or Slip buttons, whichever tutor taps, unless it's an undo that retires a habit that's set aside. The hints stay readable, and a team's name that doesn't fit is cut short. Only the lesson's own marks have to leave its buttons still: undoing one from an earlier lesson can move a row into or out of the "retired" fold.
- **Undo** on a lesson's screen takes back the tutor's last tap on that habit. It's grayed out from a tap on the habit until the screen shows that tap or says that it failed, and is refused, saying why, if they have a later one that the screen hasn't heard of. Once the lesson is over it asks first, naming the kind of mark, the habit and the learner, and undoes that mark alone. In a habit's history, a tutor can undo any of their marks, and is always asked first.
- **Discarding** is only for the tutor who started a lesson, while it's under way and no other tutor's mark stands in it. They're first told how many marks will be undone, a refusal says why, and a second discard changes nothing. The lesson is then over for good, its screen says so at once, its learners are taken out, and it uses none of the six places under "Recent lessons". Its marks show as undone, and a habit that's set aside leaves there only if it's retired once they all are. Habits that were added, reworded, set aside or brought back meanwhile aren't put back.

Habits:
- A relapse or an undo can take a learner past five at large.
- **Setting aside** is open to any tutor at any time, for any number of habits that aren't retired, and doing it twice, or bringing one back twice, changes nothing. A new habit can be added that way, which the form says is the only choice with five at large. It keeps its progress, though a slip restarts its count, and giving it again is refused, saying that it's set aside. It stays there until a tutor brings it back or an undo retires it, which scores, and its history shows each of these moves with the tutor and the date.
- A habit that's set aside is under "For later" on its learner's page. It's left out of a tutor's list before a lesson, and out of "Still to retire", "Need a second listener" and "Came back". Learners counts and shows it apart, but includes it in choosing which mistake to list first.
- Any tutor can reword a habit's two examples at any time. A request that also changes a title that has to stay is refused whole, and the form says why beforehand.
- A habit can be removed only while none of its marks stands. Its undone marks go with it.

People and teams:
- A learner who is disabled has left: they are no longer offered for lessons or listed under Learners, and their team keeps their points. A tutor who has left keeps their marks.
- An address that has been invited can be invited again only with the same name, level and team. That changes nothing but the link.
- A head tutor can correct the address of anyone who hasn't accepted yet and isn't disabled, and nothing else about them changes. They get a new link, and the old address is free to be invited as someone new. An invalid address, or another account's, is refused and changes nothing.
- Withdrawing an invitation frees its address too. It's refused once the invitation is accepted, and while that learner has habits.
- Tutors choose their own names, and may share one. The head tutor chooses learners'.
- Head tutors can demote or disable each other, but not themselves, so one is always left.
- A learner's account never becomes a tutor's, nor a tutor's a learner's.
- A team can't be given another's name, even with different capitals or invisible characters. Spaces inside a name count, so "LosLobos" isn't "Los Lobos".
- A learner who changes team takes their points along. A team can be removed only while it has no learners.

The board, the wall and the sample:
- "This week" on the board counts the points that a team still has and won in the last seven days. A point that an undo wins is dated by its taps, and not by the undo.
- There's one wall link at most, and none at first. A head tutor can make it, copy it, replace it or switch it off. Nothing else ends it: not time, a restart, clearing the sample or its maker's leaving. Its code is saved as it is, so a backup has it too.
- The wall fills the screen with the team board, moving live, and has no menu. If that browser is signed in, the page warns of it and offers to sign out, staying on the board. A link that was replaced, switched off or made up shows only that it no longer works, also on a screen that's already open or signed in.
- The sample school loads only into a school with no teams. Real learners can't be invited until it has been cleared, which deletes every team, learner, lesson and habit, and the sample tutors. None of those can be made a head tutor, since the sample's password is shared.
