# Notes

## Open questions
- **Should clean lessons have to be on different days?** The brief says "several lessons", so any three count, even on one day. A second tutor still has to agree.
- **Should a team keep the points of a learner who has left?** It does, since their habits are still retired.
- **May a learner see who is on their team?** The brief says "only their own mistakes plus team totals", so they can't. A total can still tell them something: on a team of two, the points that aren't mine are yours.

## Rules that must always hold
Who may see and do what:
- A **visitor** sees nothing but the forms for signing in. Nobody joins without an invitation.
- A **learner** sees their own habits and their history, and each team's totals. They see nothing about any other learner.
- A **tutor** sees every learner's habits, adds habits, runs lessons and makes marks.
- A **head tutor** is a tutor who also manages the teams and the people, and can load the sample school.

The scoreboard:
1. A habit is retired exactly when it has been heard clean in three lessons since its last slip, by at least two tutors between them.
2. No tutor can retire a habit alone, and no single lesson can.
3. A team's score is the number of its learners' habits that are retired right now, even when two tutors tap at once. Every habit is worth one point, at any level.
4. A slip brings a retired creature back, and its history stays.
5. A learner never awards a point: they can't make or undo a mark, or change a habit, a lesson or a team.
6. A mark is in the name of the tutor who made it. Only they can undo it, and not even the head tutor can do it for them.
7. A mark is never rewritten. One that's undone stops counting, and stays in the history.
8. A mark is made during a lesson that the learner is in, and a learner is in one lesson at a time.

## Other rules that people will notice
- A lesson in which a habit slipped isn't a clean lesson, whichever was tapped first.
- Any tutor can join, add to or end a lesson that's under way. Two tutors in one lesson are two listeners, but one lesson.
- A lesson that nobody ends is over after three hours. Its marks can still be undone.
- A learner is given a new habit only while fewer than five of theirs are at large, and never one that they already have. A relapse or an undo can take them past five.
- Any tutor can reword a habit, but its creature stays the same.
- A habit can be removed only while none of its marks stands.
- A learner who is disabled has left: they are no longer offered for lessons or listed under Learners.
- An invitation can't be withdrawn while that learner has habits.
- "This week" on the board counts the points that a team still has and won in the last seven days.
- Tutors choose their own names, and the head tutor chooses learners'.
- A learner who changes team takes their points along. A team can be removed only while it has no learners.
- A learner's account never becomes a tutor's, nor a tutor's a learner's.
- The sample school loads only into a school with no teams. Real learners can't be invited until it has been cleared, which deletes every team, learner, lesson and habit, and the sample tutors.
