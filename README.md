# Retired Mistakes

A team scoreboard for a small Spanish school. Each learner has a few habitual mistakes, drawn as creatures. In a lesson, tutors tap Clean or Slip. Three clean lessons since the last slip, heard by two tutors, retire a creature and score a point for the learner's team, and a slip wakes it up again. A learner works on five at a time, and a tutor can set one that's too hard aside for later. A tutor who starts a lesson by mistake can discard it, which undoes its marks. NOTES.md has the rules.

The app can't detect the same mistake in other words. If a tutor gives a learner both "Muy or mucho" and "Mucho for muy", each can score.

    ADMIN_EMAIL=you@example.com ADMIN_PASSWORD=choose-a-password stet run --watch

Open http://127.0.0.1:8081, sign in as that head tutor, and go to School. There you can load the sample school, whose people (such as pablo@sample.example and amy@sample.example) sign in with a password that you choose. Or add teams and invite people, whose links are printed until mail is set up. School also has the wall link, which shows the board on a screen that nobody has signed in to. It needs Node 22.15 or later, and so does `stet test`, which also needs Chromium to measure the phone's and the wall's layouts.

## What's proved
`stet prove` shows these for every input. They're about the server. What the page draws, and what its buttons ask the server for, is only tested, except that nothing on it but the two forms for inviting can send an invitation.

**Retiring a habit**
- A habit counts as retired exactly when it has been heard clean in at least three lessons, by at least two tutors between them. Only lessons after the one with its last slip count, and a mark that's undone counts for nothing. So no one tutor or lesson can retire it, and the order of taps makes no difference.
- A slip that's accepted leaves a habit unretired, and a clean use never wakes one.
- A habit that needs a second listener retires at one clean tap from any other tutor, unless it's set aside.

**Taps and undos**
- A tap is accepted exactly when it's a tutor's, in a lesson that's under way with that learner in it, and isn't a Clean on a habit that's set aside.
- A lesson is under way until it's ended, three hours have passed or one of its learners is in a later lesson. So a learner can be marked in only one lesson at a time, even if the server's clock is set back.
- An undo is accepted exactly when the mark is that tutor's own, except that one which asks for their last tap is refused if it would take back an earlier mark while a later one of theirs stands on that habit in that lesson. That a lesson's Undo button asks in that way is only tested.
- Each tap or undo is saved as asked, and its reply rightly says whether the habit retired or came back. It changes nothing else, except that a habit is no longer set aside once an undo retires it.

**Setting a habit aside**
- A tutor can set a habit aside exactly when it isn't retired.
- For a learner who hasn't left, a tutor can bring one back exactly when fewer than five of theirs are at large, which means neither retired nor set aside.
- Only a tutor can do either, and neither changes a mark, a team's score or another habit. Setting aside one that's already aside, or bringing back one that isn't, is accepted and changes nothing.
- A new habit is set aside exactly when it was added that way.

**Discarding a lesson**
- The tutor who started a lesson can discard it exactly when it's under way and no other tutor's mark stands in it. A mark stands until it's undone. Nobody else can discard it.
- Discarding it again is accepted and changes nothing. A discard that's refused changes nothing either.
- A discard undoes every mark in the lesson, and changes no other lesson, no mark of another lesson and no colleague's mark. It changes nothing else about any habit, except that one is no longer set aside once the discard retires it.
- A discarded lesson isn't under way, has no learners and has no mark that stands, whatever is saved later. So none of its marks counts toward a habit or a score.

**What the screens are sent**
- The board has every team once, with the leaders first. Each has its own name and color, and its score is the number of its learners' habits that are retired.
- Before a lesson, a tutor is sent each habit that they'd retire by hearing it clean, once, and no others. It leaves out learners who have left, and habits that are set aside. The ones that just need a second listener are exactly those with three clean lessons, all heard by one other tutor.
- A tutor's list of lessons has every one that's under way, and none that was discarded.

**Privacy**
- Apart from the accounts and their email addresses, whose privacy is only tested, all that a learner's query can read about people is their own name, level, team and habits, the tutors' names, and each team's points, with a time for each. That holds for queries that are added later, since src/rows.stet has the only ways to that data. A new function in that file needs a claim of its own.
- What a learner is sent about their account, a profile or a habit's history tells nothing about another learner or about anyone's lessons, even in a refusal. Asking for the tutors' lessons or lists of learners gets them the same refusal whatever has been saved.

**Invitations**
- An invitation never changes the name, level or team of someone who's already there, even if they haven't accepted theirs. That it leaves their role alone is only tested.
- "Send a new link" queues a link only when a head tutor asks, and only for the person that they name, who hasn't been withdrawn or disabled and hasn't accepted. Its reply is that person's current address. It changes no name, level, team, habit, mark or lesson.
- An address changes only when a head tutor corrects it, for someone who hasn't accepted and isn't disabled. That changes no name, level, team, habit, mark or lesson.

**The wall link**
- Only a head tutor can fetch it, and any query that's added later has to show that its caller is one to read it.
- The wall is sent the board exactly when its code is the current one. Replacing the link leaves only the new code working, and switching it off leaves none.
- That board has every team once, with its own name, color and score.

**Every change,** including those that are added later. These are checked again as each one is saved.
- A learner never changes a habit, a mark or a lesson. Only a head tutor changes the teams, who is on them, the wall link or someone else's name.
- A tutor makes and undoes only their own marks. A new mark has the time of its tap, and is in a lesson that's under way with that learner in it.
- A mark is never rewritten, and a habit isn't removed while any of its marks stands. A habit keeps its learner and its creature, and keeps its title while any of its marks stands.
- A learner is never given a habit twice: no new or retitled habit has the same title as another of theirs, or the same creature unless that's a Bicho, which stands for any other mistake. That titles are the same when they differ only in capitals, white space or invisible characters is only tested.
- While a habit is set aside, it isn't retired and gains no clean mark. Each time that it's set aside or brought back is saved with that tutor and the time, changes none of its marks, and stays for as long as the habit does.
- A habit that's added at large or brought back leaves its learner with at most five at large.
- A learner is in one lesson at a time, never joins one that's older than their last, and stays in any where a mark of theirs stands. A lesson is never removed, and one that was ended is never reopened.
- A lesson is discarded only by the tutor who started it, while it's under way, and then stays discarded.
- Every learner is on a team, and every habit belongs to a learner.

### Where the proofs stop
- **The rules go by what was saved** about who started a lesson, when it began, whether it was ended and which learners have left. That those are saved rightly is only tested.
- **The sample school is exempt from some rules.** Loading it brings a made-up history and replaces any lessons that were left over, and clearing it removes marks and lessons. It's proved that only a head tutor loads it, and only into an empty school. slow/sample_proofs.sh tests that the prover notices if the sample loses its exemption. Loading it is proved to keep the other rules for every change, apart from these, which are only checked as it's saved:
  - A learner is in one lesson at a time and in order, and stays in any lesson with their marks.
  - A learner is never given a habit twice, or more than five at large.
  - Every habit belongs to a learner, and every mark that stands is in a lesson that its learner was in.
- **Three proofs assume that last rule about marks:** that a slip leaves a habit unretired, that a tutor's list of habits is exact, and what's said of a discard. Every change keeps it true, and a new release tests it on the data that's already there.
- **The proofs take the server library's word** for who is calling and at what time, for who has accepted an invitation, that `Staff` refuses a learner, and that changes are saved whole and one at a time. They don't rule out a panic, which saves nothing, and they say nothing of how long a reply takes.

## What's only checked as each change is saved
- A learner's account never becomes a tutor's, nor a tutor's a learner's.
- The sample never mixes with real learners, and none of its accounts is made a head tutor.

## What's only tested
- **That the other valid requests are accepted and saved as asked,** such as starting or ending a lesson, or adding a habit. src/model.tests compares the server with a plain model on generated lessons, taps, undos, discards, habits that are added, set aside and brought back, waits, restarts and changes of the clock.
- **That a tap is saved just once,** with two tutors at once, lost replies, crashes and restarts.
- **That Undo is grayed out while a tap is on its way, and then takes back that tap,** on generated taps with late and lost requests and replies. Also **that after a lesson it asks first,** and undoes only the mark that it named.
- **That no mark or undo moves a lesson's buttons,** in Chromium, at widths from 360 to 1260 px, with short and long names, and with a mouse or a touch screen.
- **That a discard is whole when a tap races it or the server crashes,** which the proofs take from the server library. Also that it uses none of the six places under "Recent lessons", that its learners can then join an earlier lesson, the number of marks in its question, and **that older data opens with no lesson discarded.**
- **That only one of two tutors gets a learner's last place** when they try at once, and **that older data opens with nothing set aside.**
- **That two habits in older data whose titles now count as the same can still be marked, and score.** That a new release starts on such data was only tried by hand.
- **That a corrected address** is valid and free, gets a link, ends the earlier links, frees the old address and keeps its role, even if the invitation is accepted at the same moment. The server library does most of that.
- **That a new link leaves every account as it was,** is mailed to that person's current address alone and ends their earlier links, whatever was changed while the request was on its way.
- **That the wall is sent nothing else** but each team's points this week and whether its browser is signed in, that its link lasts, and that a new code differs from the old one. A code is 128 random bits, and is saved as it is so that it can be copied again, so a backup has it too.
- **That a head tutor is always left,** even if two demote or disable each other at once.
- **That a flood of taps in one lesson doesn't slow the board.** Nothing limits how many lessons a habit is marked in, and its history takes longer with each. Nor does anything limit how many habits are set aside, and a lesson's screen is sent them all.
- **The rest of privacy:** the accounts and their email addresses, which the server library keeps, what a visitor is sent, and that the board tells nothing beyond each team's points. Tests call every route as each kind of person, and compare all that an outsider is sent with and without a secret.
- **The rest:** which points count as "this week", what a habit's history, a lesson's tallies and the lists under Learners say, and everything that the page draws, including how it divides and narrows a tutor's list, its counts and folds, and that it fits a phone and a wall.

## Finding your way
- Start at src/retirement.stet, which has the rule. src/state.stet has the data and lists the rules for changing it, whose details are in the files that end in _rules. src/access.stet and src/rows.stet say who may see what, and src/privacy.stet proves that nothing leaks through them. The other files in src/ export what the screens in site/src/ call, and share/creatures.stet lists the creatures.
- The page uses Stet's look, data tables, dialogs, toasts, tabs, menus, tooltips and combobox. It leaves MultiSelect for picking a class, since tiles show everyone at once and take one tap each on a phone. A lesson's names are plain buttons and not tabs, which would hide the other learners.
- After you change a saved type, run `stet accept`.

## Putting it online
Stet's pages are experimental, and `stet doc KNOWN.pages` lists their known bugs.

For a hosting service, run `stet release --verify --target x86_64-linux-gnu` and then `stet deploy docker`, which adds a Dockerfile and out/backup. Ship everything in out/, and give it these settings. `stet doc DEPLOY BACKUPS` has the rest.
- HOST=0.0.0.0 serves other machines, and PORT is 8080 by default. HOSTS lists the names that people call it by, separated by commas, such as notes.example.com or a router's nas.lan or nas.fritz.box. The server refuses any other, apart from an address or a local name such as localhost.
- STET_BEHIND_PROXY=https says that a proxy in front of it handles TLS. With no proxy, as on a local network, set it to `none`. Passwords and cookies then travel unencrypted.
- DATA is the folder that it saves in, which has to be on a disk that lasts. After the first start, set DATA_THERE=1, so that it won't start empty if that disk is missing. Back it up with `out/backup --from FOLDER --to NEW_FOLDER`, and never with cp.
- ADMIN_EMAIL and ADMIN_PASSWORD add a head tutor. Use an address that's yours, since its mail can reset the password. If no head tutor can sign in, a new address adds another. Head tutors can demote or disable each other. The server starts without these, but then nobody can sign in.
- SMTP is the mail relay's HOST:PORT, and SMTP_LOGIN is user:password@HOST if it needs a login. MAIL_FROM is the sender's address, and SITE_URL is where a mail's links lead.
