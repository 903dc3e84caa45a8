# Could It Happen Here

This is a safety bulletin board for a gas plant. It makes sure that every unit answers the lesson from a near miss, and that no unit with the equipment can wave it away on its own word.

A safety officer posts a lesson, and tags the kinds of equipment that were involved. Each unit's supervisor then gives one of three replies.

- A *change* says what the unit has changed. A safety officer has to accept it.
- A *plan* says what it will change, and by when. Once an officer accepts it, that target is the unit's deadline. It stays on the Actions page until it's reworded as a change.
- A *dismissal* says why it can't happen there. If the unit has any of the tagged equipment, a supervisor of another unit has to endorse it.

A supervisor can also adopt another unit's reply, whose words stay credited to their writer, and an officer can send any reply back. Crews read and comment on their own unit's reply, and the board shows which lessons are complete.

## Starting it

You need Stet, and Node 22.15 or later. Run this in the project's folder.

    ADMIN_EMAIL=you@example.com ADMIN_PASSWORD=a-long-password stet run

The first build can take a few minutes. When it prints `ready 8080`, open http://127.0.0.1:8080. The app prints its mail in that terminal, on lines that say `mail:`, and doesn't send it.

## An example

This takes an empty board to a complete lesson, in a plant with two units. You play all three people, in one browser.

First set up the plant and post a lesson, as the safety officer.

1. Enter `you@example.com` and `a-long-password`, and press **Sign in**.
2. Go to **Equipment**, and press **Add a gas plant's usual kinds**.
3. Go to **Units**, and press **Add a unit**. Give it the name `Inlet` and the short code `IN`. Type `Pig receiver` under **Equipment in this unit**, and press Enter to choose it. Press **Add unit**. Add `Sweetening` in the same way, with the code `SW` and a pig receiver too.
4. Go to **People**, and press **Invite someone**. Enter `faisal@example.com` and `Faisal`, choose the role **Supervisor** and the unit Inlet, and press **Invite**. In the same way, invite `noura@example.com` as `Noura`, the supervisor of Sweetening.
5. Go to **Lessons**, and press **Post a lesson**. Give it the title `Door opened under pressure`. Type `A blocked gauge read zero.` under **What happened**, and `Prove that the barrel is vented.` under **What every unit should check**. Type `Pig receiver` under **Equipment involved**, and press Enter. Press **Post to every unit**.

Next, Faisal says that it can't happen in Inlet.

6. Find the mail to faisal@example.com in the terminal, and open its link. Enter `a-long-password`, and press **Set password** and then **Sign in with it**. Sign in as `faisal@example.com`.
7. Open the lesson, and press **Write your unit's reply**. Choose **No, it can't happen here**, type `Our door is interlocked.` and press **Send reply**. Inlet now shows **Needs endorsement**, since it has a pig receiver.

Noura agrees with him, and reports a change of her own.

8. Open the link in the mail to noura@example.com, and set her password and sign in as you did for Faisal.
9. Open the lesson, and press **Endorse** on Inlet's reply and then **Endorse these words**. Inlet now shows **Dismissal endorsed**.
10. Press **Write your unit's reply**. Choose **Yes, so we changed something**, type `We fitted a second gauge.` and press **Send reply**. Sweetening now shows **To be checked**.

Last, the safety officer checks that change.

11. Press **Sign out**, which is the icon beside Noura's name, and sign in as `you@example.com`.
12. Open the lesson, and press **Accept** on Sweetening's reply and then **Accept these words**. Sweetening shows **Change verified**, and the lesson is **Complete**.

In a real plant, people can also make their own accounts, and wait for an officer to give them a unit.

## What's proved

The app makes two promises, and both are proved of its server.

1. **Two supervisors never endorse each other's dismissals of the same lesson,** even by pressing at once.
2. **A lesson is only reported as complete when every unit in service has replied,** and every dismissal that needs an endorsement has one for its current wording.

The proofs stop at what the server saves and sends. They take Stet's word for how its store works, that changes are saved one at a time, and who is signed in. They say nothing of a call that panics. Three gaps apply to those promises, and to everything below.

- The server only knows which words the page says were on the screen. The page is meant to stop a press once if those have just been replaced, but that's only tested.
- The rules go by each account's role. That only the right people become safety officers is only tested.
- An endorsement from an earlier release may have no unit or equipment on record. It then bars no unit, and covers any equipment (see "Records from earlier releases").

The rest of this section gives each proved rule in full. A *wording* is one version of a unit's reply. A *verdict* is a supervisor's endorsement or challenge, and a *check* is an officer's accepting or sending back. Someone *had a hand in* a wording if they wrote or adopted it, or an earlier wording of that reply. If any of those was adopted, so did everyone who had a hand in the original.

### Every change that's saved

These rules are in src/state.stet. The server also tests them as it saves. When a new release starts, it tests the data that's already there against the first three only.

- Two supervisors never endorse each other's dismissals of the same lesson. A dismissal belongs to whoever had a hand in it, and not to a colleague on another shift.
- Nor do two units, going by the unit that each endorser supervised when they pressed.
- A comment is filed under the unit whose people may read it.
- A verdict or a check is given only to the current wording of a unit in service, and never to one that has been sent back. It's saved with the tagged kinds of equipment that the unit then has.
- A verdict is on a dismissal from a unit that has tagged equipment. It comes from a supervisor of another unit in service, who had no hand in the wording, and is saved with their unit.
- A check comes from a safety officer, and is saved with their name and the time. No officer accepts a dismissal, or a wording that they had a hand in.
- No new wording passes for one from before there were checks, which would need no acceptance.
- An adopted wording has the whole answer of another unit's current wording, from a unit in service, that hasn't been sent back. It's saved with the first writer and their unit, and with everyone who had a hand in that first wording.
- Only an officer changes a lesson's due date, or the target that has been agreed for a unit. So nobody else moves a deadline.
- Only the supervisor of a unit in service replies for it. Only its own people and the safety officers comment on its wordings, and only its crew mark its current wording as read.
- Nobody posts, replies, reviews, comments or marks a reply as read in someone else's name. An officer can still correct another's lesson, and rename anyone.
- No wording, verdict, check or comment is altered or erased, and no lesson or unit is erased. A lesson has a tag, and an answered one keeps its account and its tags.
- Each change to a lesson's account, tags or due date, and each withdrawal, is saved with the officer who made it and the time. So is retiring a unit or taking tagged equipment off it, on each lesson that it has replied to and that isn't withdrawn. No such line is saved for anything else, and none is altered or erased.
- Nothing that has to be filled in is saved with only spaces or invisible characters. Which characters those are is only tested.
- A withdrawn lesson never changes again, and takes no reply, verdict, check, comment or reading.
- Only a safety officer changes the lessons, the units, the equipment or who works where.

### Replying, reviewing and checking

These claims are in src/replies.stet, src/verdicts.stet, src/checks.stet, and src/responses.stet with its parts.

- A verdict or a check is saved as it was given, on the wording and the tagged equipment that the page says were seen. It's refused if either has changed.
- A reply is refused if the lesson has changed since the page showed it. Refusing one that would overwrite a colleague's newer wording is only tested.
- Saving a reply unchanged adds no wording. A new wording is never settled by an earlier one's endorsement or acceptance. That a reworded plan goes back to "To be checked" is only tested.
- A plan is refused if its target has passed, unless the current wording has the same target.
- The server doesn't keep its rules by refusing everything. If the rules above allow it and the screen is up to date, it saves each of these as it was sent:
  - A supervisor's reply.
  - A supervisor's first verdict on a wording, if that's an endorsement.
  - A sending back that has a reason.
  - The first acceptance of a plan, or of a change that needs one.
  - A further endorsement or acceptance, if the unit has a tagged kind that each earlier one left out. For an endorsement, that means each of that supervisor's own verdicts.

### Adopting

These claims are in src/adoptions.stet.

- Only a unit's own supervisor adopts for it, and only if the lesson and both units' wordings are still the ones that the page showed.
- Nobody adopts their own unit's wording, a retired unit's, a sent-back one, one that looks empty, a plan whose target has passed, or anything on a withdrawn lesson. Every other adoption succeeds.
- It adds one wording, with exactly the answer that the page showed, its first writer and unit, the adopter and the time. If the unit's reply already says just that, it adds none.
- It saves no verdict, check, comment or reading. Every other unit keeps its reply, its standing and its deadline.

### Completion

These claims are in src/progress.stet and src/board.stet.

- A lesson's page and the board are told that it's complete exactly when it isn't withdrawn, the plant has a unit in service, and every such unit has a current wording that hasn't been sent back and is one of these. A plan is never among them.
  - A change with an acceptance that by itself covers all of the unit's tagged equipment, or one from before checks.
  - A dismissal from a unit with no tagged equipment, or with an endorsement that is its author's latest verdict, and by itself covers all of that equipment.
- The board's counts of complete and open lessons follow that rule, and neither of those tabs has a lesson that doesn't belong there. With no search, the Complete tab's pages have every complete lesson.

### Deadlines

These claims are in src/progress.stet and src/responses/deadlines.stet, and are about what a lesson's page is told. The board gets its dates from the same function, but that, and the counts of days left, are only tested.

- A unit's deadline is the target of its latest accepted plan that hasn't been sent back, or else the lesson's due date.
- A unit is overdue just when it's unsettled, its deadline has passed and the lesson isn't withdrawn. A lesson is overdue just when one of its units in service is, and is dated by the earliest deadline among the unsettled ones.

### Who sees what

These claims limit what people are sent by today's queries, and say nothing of how long those take. That nothing is left out, such as a unit's reply, an earlier wording or a plan, is only tested. So are the two lines that call the proved code (`shown_to`) for the replies, and the two for the units.

- Someone who has no unit in service, and isn't an officer, is refused the board, the lessons, the units, the replies, the plans and the comments.
- On a lesson's page, crew are sent their own unit's wordings and no other's (src/unit_replies.stet).
- A reply that's sent ends with its current wording. Each wording that's sent has its saved words, its author's name and its time. An adopted one also names its first writer and their unit, and no other does.
- Each row on the Actions page has the responsible person and the target of a current plan, from a unit in service and a lesson that isn't withdrawn. Crew are sent their own unit's rows and no other's (src/actions.stet).
- Apart from the rules, only one function can look inside a saved comment, and it gives it just to its unit's people and to safety officers (src/access.stet). This one covers later queries too.
- A comment makes no difference to the board's lessons and figures, the units that are behind, a lesson's account or progress, anyone's tasks, the Actions page or the list of units. The words of a reply, a plan, a verdict or a check make none to the board's lessons and figures. That includes any search or refusal (src/privacy.stet).

## What's only tested

src/model.tests compares the server with a plain model of the rules here and in NOTES.md, over long random histories in which people move, units change and days pass. That and the other tests are all that cover the following.

- The pages ask about the right lesson, draw what they're sent, and name the wording and the equipment that were on the screen. They stop a press if those have changed (src/stopped_presses.tests).
- No form is saved while its equipment picker has text that wasn't chosen (src/picker.tests).
- The server accepts the other calls that it should, and gives the right reason when it refuses.
- An officer can't reply, adopt or endorse. That rests on their losing their post when they become one.
- A unit's standing has the right label, and the right reviews, checks and comments are shown beside a wording. Each person gets the right buttons and tasks, in the right order.
- The right people are named as possible endorsers or marked as invited. An endorsement or an acceptance names the kinds that it doesn't cover, and an officer's saved lines are shown under the right name.
- The Open and All tabs and a search leave nothing out, and the board's order and other figures are right.
- The Actions page leaves no plan out, is in order, and gives each row the right standing and deadline.
- No other route gives a comment to another unit. Nor does one give a reply's words, a check's note or an unaccepted target to another crew, unless their own supervisor adopts those words. Only officers can learn an email address (src/access.tests).
- The app copes with races, lost replies, crashes and restarts. The simulated races get only a few orders each, unless you run `stet test src/verdicts.tests --for 1m`. test/large_plant.mjs also races endorsements through the built server, with 200 lessons, and follows and adopts plans there.
- Old data still opens. test/upgrade.mjs opens data from before checks and adopts a change in it, and test/twins.mjs opens and edits twin names.
- The app knows which day it is in the plant, accounts work, two spellings of a name count as one, and equipment that's in use isn't removed.

## Known limits

A safety officer has to watch for these.

- **A sent-back reply that comes back as a dismissal doesn't return to you.** It isn't listed under "Waiting for you", and a unit with none of the tagged equipment settles as soon as it rewords it, however slightly, or adopts another unit's dismissal, even a challenged one. Look at the lesson again, and send the reply back if it still won't do.
- **You can't take back an agreed deadline once its plan has been reworded,** except by accepting another plan. Only the current wording can be sent back, which leaves the earlier target as the deadline, and moving the lesson's due date doesn't affect that unit. So check a target before you accept it.
- **Other spellings count as different names.** Names that differ only in spaces or hyphens are one, but "KO drum" isn't "Knock out drum". If a unit has one and the lesson the other, its dismissal needs no endorsement. So look through the list before you add a kind.
- **Twins that are already saved aren't merged.** An earlier release could list both "Knock out drum" and "Knockout drum", or "Train 1" and "Train-1". They can still be used and edited, and stay separate. So tag a lesson with both kinds.

There are also four known bugs.

- A reply's history says "No changes" if a dismissal has become a change with the same text, or the other way round. Compare the two wordings' headings.
- On the Actions page, an Arabic title is out of order if it has a Latin word in it.
- On a lesson's page, an Arabic reason for a withdrawal is out of order if it has a Latin word in it.
- A crew member who is moved to another unit, and marks its reply as read, loses their reading of their first unit's reply to that lesson.

## Records from earlier releases

They still open, but those releases saved less, so:

- A change that was reported before there were checks stays settled as "Made a change", though no officer has accepted it. It waits for nobody and can't be accepted, and new tags or equipment don't reopen it. That lasts until it's reworded or sent back, so an officer who doubts one has to find it and send it back. Another unit's adopted copy of it has to be accepted like any new change.
- An endorsement that has no unit or equipment on record keeps the old rules. It bars a pair of people but not a pair of units, so the unit that it endorsed can still return it through another shift. It covers any equipment, even a kind that's tagged or added later, until the reply is reworded or its author takes it back.
- Earlier corrections and withdrawals have no name, and earlier edits of a unit have no line.

Once this release has saved a reply, an adoption, a verdict or a check, expect an earlier release to refuse the data. Take a backup before you upgrade.

## Reading the code

NOTES.md has the rules that must always hold, and the others that this page doesn't give. AGENTS.md says where a change belongs.

Start with src/responses.stet, which has the saved record of a lesson's replies. Its parts in src/responses/ each take one subject, and swaps.stet and standings.stet hold the two promises. Then read src/state.stet for the rules that every change has to follow, and src/access.stet for who may do what. The other files in src/ export what the screens in site/src/ call, and share/ has what both sides need. src/plant.tests sets up the plant that the tests play in, and src/example.tests follows the example above.

While you edit, `stet run --watch` serves the page at http://127.0.0.1:8081. Mailed links still name port 8080, so change that to 8081 before you open one. To check a change, run `stet prove --thorough` and then `stet test --thorough --scripts`, which also builds a release.

The page uses Stet's look, data table, pagination, MultiSelect, dialogs, menus, tabs, toasts, tooltips, icons and diff view. It stops a press with site/src/deciding.stet, since Stet's `calls.deciding_on` lets some changes through. It leaves out `sortable`, since lessons go by date and units by when they were added, and `shortcuts`, since people come for a few presses a week. The interface is in English, and text that people write in Arabic runs from right to left.

## Putting it online

Stet's pages are experimental. **The Dockerfile and out/backup haven't been tried.** They and `--verify` need Stet's extra tools, which are a separate download that we didn't have. Without them the release is built but not verified, and `stet deploy` stops, so run out/main yourself and back it up while it's stopped. slow/online.mjs follows these steps in a fresh clone, as far as a machine's tools allow.

For a hosting service, run `stet release --verify --target x86_64-linux-gnu` and then `stet deploy docker`, which adds a Dockerfile and out/backup. Ship everything in out/, and give it these settings. `stet doc DEPLOY BACKUPS` has the rest.

- HOST=0.0.0.0 serves other machines, and PORT is 8080 by default. HOSTS lists the names that people call it by, separated by commas, such as notes.example.com or a router's nas.lan or nas.fritz.box. The server refuses any other, apart from an address or a local name such as localhost.
- STET_BEHIND_PROXY=https says that a proxy in front of it handles TLS. With no proxy, as on a local network, set it to `none`. Passwords and cookies then travel unencrypted.
- DATA is the folder that it saves in, which has to be on a disk that lasts. After the first start, set DATA_THERE=1, so that it won't start empty if that disk is missing. Back it up with `out/backup --from FOLDER --to NEW_FOLDER`, and never with cp while the server runs. If you have no out/backup, stop the server, run `cp -a FOLDER NEW_FOLDER` and start it again. Such a copy keeps everyone's sessions, so guard it as you do DATA. To restore a backup, start the server with DATA set to it.
- ADMIN_EMAIL and ADMIN_PASSWORD add a safety officer. Use an address that's yours, since its mail can reset the password. Officers can demote or disable each other. If none can sign in, a new address adds another.
- SMTP is the mail relay's HOST:PORT, and SMTP_LOGIN is user:password@HOST if it needs a login. MAIL_FROM is the sender's address, and SITE_URL is where a mail's links lead.
