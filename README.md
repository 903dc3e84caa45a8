# Could It Happen Here

A safety bulletin board for a gas plant. The safety officer posts a lesson from a near miss, and tags the equipment involved. Each unit's supervisor replies with what they changed, or with why it can't happen there. If the unit has that equipment, such a dismissal needs another supervisor's endorsement, which covers only the equipment that they saw. Crews read and comment on their own unit's reply, and the board shows which lessons are complete. NOTES.md has the rules, and the questions that the brief leaves open.

## Starting it

    ADMIN_EMAIL=you@example.com ADMIN_PASSWORD=a-long-password stet run --watch

Open http://127.0.0.1:8081 and sign in with those, as the safety officer. The board leads you through adding the equipment, the units and the people. You can invite someone, or they can make an account and wait for you to give them a unit. `stet run` prints the mail that it would send. It needs Node 22.15 or later, as the tests do.

To check a change, run `stet prove --thorough` and then `stet test --thorough --scripts`.

## What's proved

The proofs are about the server, and stop at what it saves and sends. They take Stet's word for how its store works, that changes are saved one at a time, and who is signed in. They say nothing of a call that panics.

**Of every mutation** (src/state.stet). These are also checked as each change is saved. Only the first three are checked of data that an earlier release saved, when a new one starts.

- Two supervisors never endorse each other's dismissals of the same lesson. A dismissal belongs to whoever has worded that unit's reply, and not to a colleague on another shift.
- Nor do two units, going by the unit that each endorser supervised when they pressed. Endorsements from earlier releases are left out of this (see below).
- A comment is filed under the unit whose people may read it.
- An endorsement or a challenge comes from someone who then supervises another unit in service, and who wrote neither that wording nor an earlier one of the same reply.
- It's given to the unit's current wording, which is a dismissal, from a unit in service that has tagged equipment. It's saved with its author's unit, and with just the tagged kinds that the unit under review then has.
- Only the supervisor of a unit in service replies for it. Only its own people and the safety officers comment on its wordings, and only its crew mark its current wording as read.
- Nobody posts, replies, reviews, comments or marks a reply as read in someone else's name. An officer can still correct another's lesson, and rename anyone.
- No wording, review or comment is altered or erased, and no lesson or unit is erased. A lesson has a tag, and an answered one keeps its account and its tags.
- Each change to a lesson's account, tags or due date, and each withdrawal, is saved with the officer who made it and the time. So is retiring a unit or taking tagged equipment off it, on each lesson that it has replied to and that isn't withdrawn. No such line is saved for anything else, and none is altered or erased.
- Nothing that has to be filled in is saved with only spaces or invisible characters. Which characters those are is only tested.
- A withdrawn lesson never changes again, and takes no reply, review, comment or reading.
- Only a safety officer changes the lessons, the units, the equipment or who works where.

**Of replying and reviewing** (src/replies.stet, src/responses.stet).

- A verdict is saved as it was given, on the wording and the tagged equipment that the page says were seen. It's refused if either has changed.
- A reply is refused if the lesson isn't as the page says it was read. Saving a reply unchanged adds no wording, and a new wording of a dismissal never inherits an endorsement.
- A supervisor's reply to a lesson that stands is saved as it was sent, if it doesn't look empty and their screen is up to date. A peer's endorsement is accepted if the rules above allow it, their screen is up to date, and it's their first verdict on that wording or the unit has a tagged kind that each of their earlier ones left out.

**Of completion** (src/progress.stet, src/board.stet).

- A lesson's page and the board are told that it's complete exactly when it isn't withdrawn, the plant has a unit in service, every such unit has replied, and each dismissal from a unit with tagged equipment has an endorsement of its current wording that is its author's latest verdict, and by itself covers all of that equipment.
- The board's counts of complete and open lessons follow that rule, and neither of those tabs has a lesson that doesn't belong there. With no search, the Complete tab's pages have every complete lesson.

**Of who sees what.** These cover today's queries, and not how long they take. For the replies and the units they cover `shown_to`, and the two lines that call it are only tested.

- Someone who has no unit in service, and isn't an officer, is refused the board, the lessons, the units, the replies and the comments.
- On a lesson's page, crew are sent their own unit's wordings and no other's. Each wording is sent with its true position, and the current one comes last (src/unit_replies.stet).
- Apart from the rules, only one function can look inside a saved comment, and it gives it just to its unit's people and to safety officers (src/access.stet). This one covers later queries too.
- A comment makes no difference to the board's lessons and figures, the units that are behind, a lesson's account or progress, anyone's tasks or the list of units. The words of a reply or a review make none to the board's lessons and figures. That includes any search or refusal (src/privacy.stet).

## What's only tested

src/model.tests compares the server with a plain model of NOTES.md, over long random histories in which people move and units change. That and the other tests are all that cover these:

- That the pages ask about the right lesson, draw what they're sent, name the wording and the equipment that were on the screen, and stop a press if those have changed (src/decisions.tests, src/coverage.tests).
- That the server accepts the other calls that it should, and gives the right reason when it refuses.
- That an officer can't reply or endorse, which rests on their losing their post when they become one.
- Which label a unit's standing has, which reviews and comments are shown beside a wording, and which buttons and tasks each person gets.
- Who is named as a possible endorser or marked as invited, which kinds an endorsement is said not to cover, and that an officer's saved lines are shown, under the right name.
- That the Open and All tabs and a search leave nothing out, and the board's other figures.
- That no other route gives away a reply's words to another crew, or a comment to another unit, and that only officers can learn an email address (src/access.tests).
- Races, lost replies, crashes and restarts. The simulated races get only a few orders each, unless you run `stet test src/peers.tests --for 1m`. test/large_plant.mjs also races endorsements through the built server, with 200 lessons.
- Due dates, accounts, that names are unique however they're spelled, and that equipment in use isn't removed.

## Records from earlier releases

They still open, but those releases saved less, so:

- An endorsement that has no unit or equipment on record keeps the old rules. It bars a pair of people but not a pair of units, so the unit that it endorsed can still return it through another shift. It covers any equipment, even a kind that's tagged or added later, until the reply is reworded or its author takes it back.
- Earlier corrections and withdrawals have no name, and earlier edits of a unit have no line.

Once this release has saved a verdict or one of those lines, an earlier release won't start on the data. Take a backup before you upgrade.

## Reading the code

Start with src/responses.stet, which has the rules of endorsement, and then read src/state.stet and src/access.stet. The other files in src/ export what the screens in site/src/ call, and share/ has what both sides need. src/plant.tests sets up the small plant that most tests play in, and src/shifts.tests one with shifts and a second officer.

The page uses Stet's look, data table, pagination, MultiSelect, dialogs, menus, tabs, toasts, tooltips, icons and diff view. It leaves out `sortable`, since lessons go by date and units by when they were added, and `shortcuts`, since people come for a few presses a week. The interface is in English, and text that people write in Arabic runs from right to left.

## Putting it online
Stet's pages are experimental.

For a hosting service, run `stet release --verify --target x86_64-linux-gnu` and then `stet deploy docker`, which adds a Dockerfile and out/backup. Ship everything in out/, and give it these settings. `stet doc DEPLOY BACKUPS` has the rest.
- HOST=0.0.0.0 serves other machines, and PORT is 8080 by default. HOSTS lists the names that people call it by, separated by commas, such as notes.example.com or a router's nas.lan or nas.fritz.box. The server refuses any other, apart from an address or a local name such as localhost.
- STET_BEHIND_PROXY=https says that a proxy in front of it handles TLS. With no proxy, as on a local network, set it to `none`. Passwords and cookies then travel unencrypted.
- DATA is the folder that it saves in, which has to be on a disk that lasts. After the first start, set DATA_THERE=1, so that it won't start empty if that disk is missing. Back it up with `out/backup --from FOLDER --to NEW_FOLDER`, and never with cp.
- ADMIN_EMAIL and ADMIN_PASSWORD add a safety officer. Use an address that's yours, since its mail can reset the password. Officers can demote or disable each other. If none can sign in, a new address adds another.
- SMTP is the mail relay's HOST:PORT, and SMTP_LOGIN is user:password@HOST if it needs a login. MAIL_FROM is the sender's address, and SITE_URL is where a mail's links lead.
