# Could It Happen Here

A safety bulletin board for a gas plant. The safety officer posts a lesson from a near miss, and tags the equipment involved. Each unit's supervisor replies with what they changed, or with why it can't happen there. If the unit has that equipment, such a dismissal needs another supervisor's endorsement. Crews read and comment on their own unit's reply, and the board shows which lessons are complete. NOTES.md has the rules, and the questions that the brief leaves open.

## Starting it

    ADMIN_EMAIL=you@example.com ADMIN_PASSWORD=a-long-password stet run --watch

Open http://127.0.0.1:8081 and sign in with those, as the safety officer. The board leads you through adding the equipment, the units and the people. You can invite someone, or they can make an account and wait for you to give them a unit. `stet run` prints the mail that it would send. It needs Node 22.15 or later, as the tests do.

To check a change, run `stet prove --thorough` and then `stet test --thorough --scripts`.

## What's proved

These are proved for every mutation, and also checked as each change is saved (src/state.stet). The proofs take Stet's word that changes are saved one at a time, and for who is signed in.

- Two supervisors never endorse each other's dismissals of the same lesson.
- An endorsement or a challenge comes from someone who then supervises another unit, and who wrote neither that wording nor an earlier one of the same reply.
- Only a unit's supervisor replies for it, and only its own people and the safety officers comment on its reply.
- Nobody posts, replies, reviews, comments or marks a reply as read in someone else's name.
- No wording, review or comment is altered or erased, and no lesson is erased. An answered lesson keeps its account and its tags.
- Only a safety officer changes the lessons, the units, the equipment or who works where.

These are proved of the function that decides:

- A lesson is complete exactly when it isn't withdrawn, the plant has a unit in service, every such unit has replied, and each dismissal from a unit with tagged equipment has an endorsement of its current wording that hasn't been taken back (src/progress.stet). That each screen asks about the right lesson, and draws the answer, is only tested.
- A new wording of a dismissal never inherits an endorsement (src/responses.stet).
- A saved comment can be read out by only one function, which gives it just to its unit's people and to safety officers (src/access.stet).

## What's only tested

- That the server accepts what it should, and gives the right reason when it refuses.
- That an endorsement goes to the wording that was on the supervisor's screen.
- That crew can't read another unit's reply, that someone with no unit sees nothing, and that only officers see email addresses.
- Races, lost replies, crashes and restarts. test/large_plant.mjs also races endorsements through the built server, with 200 lessons.
- Due dates, accounts, and the pages' figures, lists and buttons.

## Reading the code

Start with src/responses.stet, which has the rules of endorsement, and then read src/state.stet and src/access.stet. The other files in src/ export what the screens in site/src/ call, and share/ has what both sides need. src/plant.tests sets up the small plant that most tests play in.

The page uses Stet's look, data table, pagination, MultiSelect, dialogs, menus, tabs, toasts, tooltips, icons and diff view. It leaves out `sortable`, since lessons go by date and units by when they were added, and `shortcuts`, since people come for a few presses a week. The interface is in English, and text that people write in Arabic runs from right to left.

## Putting it online
Stet's pages are experimental.

For a hosting service, run `stet release --verify --target x86_64-linux-gnu` and then `stet deploy docker`, which adds a Dockerfile and out/backup. Ship everything in out/, and give it these settings. `stet doc DEPLOY BACKUPS` has the rest.
- HOST=0.0.0.0 serves other machines, and PORT is 8080 by default. HOSTS lists the names that people call it by, separated by commas, such as notes.example.com or a router's nas.lan or nas.fritz.box. The server refuses any other, apart from an address or a local name such as localhost.
- STET_BEHIND_PROXY=https says that a proxy in front of it handles TLS. With no proxy, as on a local network, set it to `none`. Passwords and cookies then travel unencrypted.
- DATA is the folder that it saves in, which has to be on a disk that lasts. After the first start, set DATA_THERE=1, so that it won't start empty if that disk is missing. Back it up with `out/backup --from FOLDER --to NEW_FOLDER`, and never with cp.
- ADMIN_EMAIL and ADMIN_PASSWORD add a safety officer. Use an address that's yours, since its mail can reset the password. Officers can demote or disable each other. If none can sign in, a new address adds another.
- SMTP is the mail relay's HOST:PORT, and SMTP_LOGIN is user:password@HOST if it needs a login. MAIL_FROM is the sender's address, and SITE_URL is where a mail's links lead.
