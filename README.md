# Retired Mistakes

A team scoreboard for a small Spanish school. Each learner has a few habitual mistakes, drawn as creatures. In a lesson, tutors tap Clean or Slip. Three clean lessons since the last slip, heard by two tutors, retire a creature and score a point for the learner's team, and a slip wakes it up again. NOTES.md has the rules and the open questions.

    ADMIN_EMAIL=you@example.com ADMIN_PASSWORD=choose-a-password stet run --watch

Open http://127.0.0.1:8081, sign in as that head tutor, and go to School. There you can load the sample school, whose people (such as pablo@sample.example and amy@sample.example) sign in with a password that you choose. Or add teams and invite people, whose links are printed until mail is set up. It needs Node 22.15 or later, and so does `stet test`.

## What's proved
`stet prove` shows these for every input:
- A habit counts as retired exactly when, since its last slip, it has been heard clean in three lessons and by two tutors. So no one tutor or lesson can retire it, and the order of taps makes no difference.
- A slip that's accepted leaves a habit unretired, and a clean use never wakes one.
- A habit that needs a second listener retires at one clean tap from any other tutor.
- Each score that the server sends to the board is the number of that team's habits that are retired.
- Only one function gives an export a habit, and it gives it just to tutors and to that habit's learner. The only other one that an export can use to look inside habits returns the times at which a team won its points.

These are proved for every mutation, and checked again as each one is saved:
- A learner never changes a habit, a mark or a lesson, and only a head tutor changes the teams or who is on them.
- A tutor makes and undoes only their own marks, and makes them only in a lesson that's under way with that learner in it. Loading the sample school is the one exception. When a lesson stops being under way is only tested.
- A mark is never rewritten, and a habit isn't removed while any of its marks stands. Clearing the sample school is the one exception.

The proofs take the store's word that changes are saved whole, and one at a time.

## What's only tested
- **Checked on every save, but not proved:** a learner is in one lesson at a time and never becomes a tutor, every habit has a learner and a team, and the sample never mixes with real learners.
- **Privacy beyond that one function.** Tests call every route as each kind of person, and compare all that a learner is sent with and without another learner's habit.
- **That a tap or an undo is saved as asked,** and just once, with two tutors at once, lost replies, crashes and restarts.
- **The rest:** the limit of five habits, "this week", a habit's history, the lists of what to listen for, and everything that the page draws.

## Finding your way
- Start at src/retirement.stet, which has the rule. src/state.stet has the data and lists the rules for changing it, and src/access.stet says who may see what. The other files in src/ export what the screens in site/src/ call, and share/creatures.stet lists the creatures.
- The page uses Stet's look, data tables, dialogs, toasts, tabs, menus, tooltips and combobox. It leaves MultiSelect for picking a class, since tiles show everyone at once and take one tap each on a phone.
- After you change a saved type, run `stet accept`.

## Putting it online
Stet's pages are experimental, and `stet doc KNOWN.pages` lists their known bugs.

For a hosting service, run `stet release --verify --target x86_64-linux-gnu` and then `stet deploy docker`, which adds a Dockerfile and out/backup. Ship everything in out/, and give it these settings. `stet doc DEPLOY BACKUPS` has the rest.
- HOST=0.0.0.0 serves other machines, and PORT is 8080 by default. HOSTS lists the names that people call it by, separated by commas, such as notes.example.com or a router's nas.lan or nas.fritz.box. The server refuses any other, apart from an address or a local name such as localhost.
- STET_BEHIND_PROXY=https says that a proxy in front of it handles TLS. With no proxy, as on a local network, set it to `none`. Passwords and cookies then travel unencrypted.
- DATA is the folder that it saves in, which has to be on a disk that lasts. After the first start, set DATA_THERE=1, so that it won't start empty if that disk is missing. Back it up with `out/backup --from FOLDER --to NEW_FOLDER`, and never with cp.
- ADMIN_EMAIL and ADMIN_PASSWORD add a head tutor. Use an address that's yours, since its mail can reset the password. If no head tutor can sign in, a new address adds another. Head tutors can demote or disable each other. The server starts without these, but then nobody can sign in.
- SMTP is the mail relay's HOST:PORT, and SMTP_LOGIN is user:password@HOST if it needs a login. MAIL_FROM is the sender's address, and SITE_URL is where a mail's links lead.
