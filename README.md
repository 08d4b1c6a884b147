# Retired Mistakes

This is a team scoreboard for a small Spanish school. Each learner has a few habitual mistakes, which are drawn as creatures. In a lesson, tutors tap Clean when they hear the right form, and Slip when they don't. Three clean lessons since the last slip, heard by two tutors between them, retire a creature and score a point for the learner's team. A slip wakes it up and takes the point back.

A learner works on five habits at a time, and a tutor can set one that's too hard aside for later. Tutors can undo their own marks, and discard a lesson that they started by mistake. Learners see only their own habits and the teams' totals. NOTES.md has the full rules.

## Try a lesson
You need Stet, and Node 22.15 or later. Start the server in this folder, with an address and a password for its head tutor:

    ADMIN_EMAIL=you@example.com ADMIN_PASSWORD=choose-a-password stet run --watch

1. Open http://127.0.0.1:8081, and sign in as `you@example.com` with the password `choose-a-password`.
2. Go to **School**. Type `sample-password` as the password for the sample people, and press **Load the sample school**. The board shows that Los Linces have 6 points.
3. Press **Sign out**, and sign in as the tutor `pablo@sample.example` with `sample-password`.
4. Go to **Lessons**, and tick **Amy Clarke**. Her "Ser or estar" just needs a second listener, since Marta alone has heard it clean in three lessons.
5. Press **Start with 1 learner**, and tap **Clean** on "Ser or estar". The creature retires, and Los Linces go from 6 to 7.

To see what Amy sees, sign in as `amy@sample.example` with the same password. For a real school, the head tutor clears the sample on School, adds teams and invites people. Their links are printed in the terminal until mail is set up. School also has the wall link, which shows the board on a screen that nobody has signed in to.

## What's proved and what's tested
`stet prove` shows these things about the server, for every input:
- A habit is retired exactly when the rule above says so, whatever the order of the taps. A team's score on the board and the wall is the number of its learners' retired habits.
- A tutor's tap is accepted exactly when the lesson is under way with that learner in it, unless it's a Clean on a habit that's set aside. Each tap or undo is saved as asked.
- A learner never changes a habit, a mark or a lesson. A tutor makes and undoes only their own marks, and a mark is never rewritten. Only a head tutor changes the teams or the wall link.
- A learner is in one lesson at a time. They're never given the same habit twice, or a habit that would be their sixth at large. That titles match in spite of capitals, white space and invisible characters is only tested.
- Setting a habit aside or bringing it back changes no mark and no score.
- Only the tutor who started a lesson can discard it. That undoes all of its marks and no others, and is refused while a colleague's mark stands in it.
- Before a lesson, a tutor is sent exactly the habits that they would retire with one Clean, apart from those of learners who have left.
- What a learner is sent about their account, their habits and their histories tells nothing about another learner.
- An invitation never changes the name, level or team of someone who's already there. Only a head tutor can correct an address or use "Send a new link", and only for someone who hasn't accepted.
- The wall is sent the board exactly when its code is the current one.

The proofs trust the server library about who is calling and when, who has accepted an invitation, and that changes are saved whole and one at a time. They go by what was saved about who started a lesson, when it began and ended, and who has left, and saving those rightly is only tested. Those about a discard and the list before a lesson assume that each mark that stands is in one of its learner's lessons, which every change keeps true. No proof rules out a panic, which saves nothing.

Loading and clearing the sample school are exempt from some rules about marks and lessons, and loading it is only checked against a few others as it's saved. `State.rules` and `State.invariants` in src/state.stet say which. Two more rules are only checked as each change is saved. A learner's account never becomes a tutor's or the reverse, and the sample never mixes with real learners or gains a head tutor.

Everything else is only tested. That includes all that the page draws and does, the privacy of accounts and email addresses, mail, which points count as "this week", opening older data, and what happens with two tutors at once, lost replies and crashes. `stet test` runs the tests, and needs Chromium to measure the phone's and the wall's layouts.

## Known limits
- The app can't detect the same mistake in other words. If a learner has both "Muy or mucho" and "Mucho for muy", each can score.
- A tutor's long name, and the Learners screen, can be too wide for a small phone. On a phone, "Same group" ticks learners who are out of view, and toasts can cover the learners' names.
- A second press of Clean or Slip is dropped while its first is being sent.
- "Invited" doesn't mean that the link works. The mail relay may have refused it, or the invitee may have been disabled and enabled again.
- Two latecomers with one name look alike, and the wall can break a long word.
- "Retired" on Learners leaves out the points of a learner who has left, which the board keeps.

## Finding your way
Start at src/retirement.stet, which has the rule. src/state.stet has the data and lists the rules for changing it, whose details are in the files that end in _rules. src/access.stet and src/rows.stet say who may see what, and src/privacy.stet has the proofs about that. The other files in src/ export what the screens in site/src/ call, and share/ has what both sides use, such as the creatures. AGENTS.md says how to make a change.

The page uses Stet's look, data tables, dialogs, toasts, tabs, menus, tooltips and combobox. It leaves MultiSelect for picking a class, since tiles show everyone at once and take one tap each on a phone. A lesson's names are plain buttons and not tabs, which would hide the other learners.

## Putting it online
Stet's pages are experimental, and `stet doc KNOWN.pages` lists their known bugs.

For a hosting service, run `stet release --verify --target x86_64-linux-gnu` and then `stet deploy docker`, which adds a Dockerfile and out/backup. Ship everything in out/, and give it these settings. `stet doc DEPLOY BACKUPS` has the rest.
- HOST=0.0.0.0 serves other machines, and PORT is 8080 by default. HOSTS lists the names that people call it by, separated by commas, such as notes.example.com or a router's nas.lan or nas.fritz.box. The server refuses any other, apart from an address or a local name such as localhost.
- STET_BEHIND_PROXY=https says that a proxy in front of it handles TLS. With no proxy, as on a local network, set it to `none`. Passwords and cookies then travel unencrypted.
- DATA is the folder that it saves in, which has to be on a disk that lasts. After the first start, set DATA_THERE=1, so that it won't start empty if that disk is missing. Back it up with `out/backup --from FOLDER --to NEW_FOLDER`, and never with cp.
- ADMIN_EMAIL and ADMIN_PASSWORD add a head tutor. Use an address that's yours, since its mail can reset the password. If no head tutor can sign in, a new address adds another. Head tutors can demote or disable each other. The server starts without these, but then nobody can sign in.
- SMTP is the mail relay's HOST:PORT, and SMTP_LOGIN is user:password@HOST if it needs a login. MAIL_FROM is the sender's address, and SITE_URL is where a mail's links lead.
