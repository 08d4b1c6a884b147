# Reviews
Each review says what it saw at that commit. Two of their bugs are still open: a tutor's long name on a phone, and the width of Learners.

## 2027-01-09, at f426ad4
I ran the built server, drove it with Chromium at phone, tablet, laptop and wall sizes, and used scenes for time and bad networks. I tried:
- a visitor and a learner on the tutors' routes, Back after signing out, repeated requests, double taps, odd titles and addresses, taps while offline, and screens left open for hours or days;
- three tutors tapping, undoing, discarding and setting aside at once, with the server killed partway. No accepted mark was lost or doubled, none stood in a discarded lesson, and the scores matched the habits;
- 150 learners with 900 lessons and over 2,000 retired habits, and one habit marked in 1,000 lessons. No query that I timed took over 0.1 s.

I found nothing wrong in the retirement rule or the scores' arithmetic.

### Bugs, worst first
1. **On a slow connection, Undo takes back the wrong tap.**
   - Input: in the sample school, with replies taking a second, Pablo starts a lesson with Amy Clarke. He taps Clean on "Ser or estar", which retires it, so Los Linces have 7. Later he taps Slip by mistake, and Undo 0.8 s after that.
   - Right: the button says "Undo your last tap", so the slip goes and they have 7, as happens on a fast connection. Holding the button back until the slip is saved would do too.
   - Seen: his Clean is undone and the slip stands. The habit is at 0 of 3, they have 6, and nothing says that the Clean was undone. An undo is for good, so he has to notice, undo the slip too and tap Clean again.
2. **"Send a new link" can make a second account, at an address that was just corrected.** This needs two open screens, and a press within about two seconds.
   - Input: the tutor Eva was invited at eav@example.com. One head tutor has her menu open on School. From another screen her address is corrected to eva@example.com, and half a second later the first presses "Send a new link".
   - Right: a link goes to eva@example.com, or the press is refused. NOTES.md says that a new link "changes nothing but the link".
   - Seen: People lists two tutors called Eva, and eav@example.com is mailed a working invitation. I accepted it, and could read every learner's habits. The same press just after "Withdraw invitation" invites her again.
3. **On a phone, a tap can move the lesson's buttons.**
   - Input: in the sample school at 360 by 800, Pablo starts a lesson with all twelve learners, goes to Amy Clarke and taps Clean on "Ser or estar", which retires it.
   - Right: NOTES.md says that a habit that retires "stays where it was, so that its buttons don't move".
   - Seen: its buttons and those below jump up 73 px, which is more than a button's height, so the next tap can miss. Nine of the twelve learners had a jump of 42 px or more. At 390 by 800, the first Clean for Fatima Noor, Noah Evans or Oskar Nowak moves them 42 px. In a lesson of four, nothing moved at 600 px or wider.

### For the owner to decide
Each of these follows the rules as they're written, and I saw each happen.
- **A departed tutor's mistaken mark stands for good.** Once they're disabled, nobody can undo it, remove that habit or discard that lesson. The refusal still says to wait for them. This bears on the open question in NOTES.md.
- **A title with an invisible character counts as new.** "Muy or mucho" was accepted again for the same learner with a zero-width space in place of a space, and with a soft hyphen inside a word. Pasted text can have either, and each copy can score.
- **A point that an undo wins is dated by the old taps.** Undoing a slip gave a team a point today, but no "+1 this week", since its third clean lesson was ten days ago.
- **A leaver's points can't be traced.** The board keeps them, but "Retired" on Learners doesn't count them, so the two totals differ with nothing to say why.
- **Long team names look poor.** On the wall at 1920 by 1080, "Los Supercampeones" breaks before its last two letters. A name of 40 characters pushes a lesson's rows out of their card at 360 px.

## 2027-01-09, a second look, at c2bf6dd
The code is as it was above, so those bugs stand. I ran the built server and Chromium, on what that review didn't list:
- mail through a relay that refuses, defers or is down, with a restart while mail was waiting; accepting, resetting and changing passwords; invitees who are promoted, disabled or withdrawn; and starting with another ADMIN_EMAIL;
- data saved by the first finished version (784592a), with a lesson under way and two titles that now count as one. It opened with the same scores. A log that was cut short, damaged or missing stopped the server with a reason, as did a second server on the same folder;
- two people editing one habit, learner or wall link; a learner signing in over a tutor's ended session; clearing the sample under open screens; and pressing things twice;
- searching, sorting and filtering 37 learners with accents and odd team names, long names, time zones, bad addresses, and plain http on a local network.

I found nothing wrong in the server. I couldn't try a backup, since `stet deploy docker` needs a tool that wasn't installed.

### Bugs, worst first
1. **On an ended lesson, a second press of Undo takes back another habit's mark, for good.**
   - Input: in the sample school, Pablo starts a lesson with Lars Berg, and taps Slip on "Gustar backwards" and Clean on "Ser or estar", which retires it. Los Flamencos have 6. He ends the lesson and presses the slip's Undo. Replies are taking a second, so nothing seems to happen, and 1.1 s later he presses the same spot again.
   - Right: only the slip is undone, and they keep 6, as happens if the second press comes at 0.8 s. He never chose the other habit. Its history would have asked "Undo this mark?" first.
   - Seen: the slip's row goes, the next row's Undo takes its place, and the Clean is undone with no question. They have 5, and the Clean can't be tapped again, since the lesson has ended. On a fast connection, presses 0.7 s apart do the same. I saw both with a mouse and by touch. In a lesson that's under way, two presses of "Set aside" 0.65 s apart likewise set two habits aside, though those can be brought back.
2. **On a phone, a tutor with a long name loses the lesson's row of names.**
   - Input: Pablo changes his name to "María del Carmen Fernández de la Vega", which has 37 of the 100 characters allowed. With Chromium as a phone of 360 by 800, he opens a lesson with Amy, Kenji, Fatima and Lars, and taps Kenji's name.
   - Right: NOTES.md says that the screen "keeps the learners' names in view", as it does for "Pablo Ortega".
   - Seen: the page is 409 px wide, and all four names go off the top of the screen. "Sign out" and the Learners tab run off its right edge. A head tutor called "Carmen García López" also has "Sign out" cut off on a tablet 800 px wide.
3. **Learners is wider than a small phone.**
   - Input: any tutor opens Learners in the sample school, at 360 by 800.
   - Right: the page fits a phone, as README.md says and the other screens do.
   - Seen: it's 370 px wide and scrolls sideways, and "Need a second listener" is cut off at the edge. At 390 px it fits.

### For the owner to decide
- **An invitation that can't work looks like any other.** When the relay refused the address, School still said "A new link is on its way" and "Invited". Only the server's log told of it, without the address. Disabling an invitee and enabling them again also leaves them "Invited", with a dead link and no new mail.
- **Two learners with one name can't be told apart as latecomers.** "Add a latecomer" lists "Ana García" twice, with no level or team, and the habits to listen for give only the name too.
- **On a phone, "Same group" seems to do nothing.** It ticks the learners, but they and the Start button are above the top of the screen, by about 400 px in the sample school.
