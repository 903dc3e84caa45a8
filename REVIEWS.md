# Reviews

## 8 January 2027, at b06968f

**Tried on the page,** in scenes, some of them in Chromium: each dialog and the reply form while someone else rewords, adopts, checks, retags, moves the reader or withdraws the lesson. Also drafts through a reload and on two lessons, a double click, odd dates and addresses, Arabic text, a phone and paper.

**Tried on the built server:** visitors, people with no unit and crew; odd text and ids; 24 units and 400 lessons of the longest texts, with 23 adoptions at once on each; every supervisor endorsing every other at once; 300 rewordings; a kill and a restart; and data that the first release saved. I found no swap, leak, panic or lost data there, and the queries that I timed took about 0.2 s at most.

The cases below use the plant in src/shifts.tests (`before_any_reply`).

### Bugs, worst first

**1. An open dialog acts on new words at the first press, if it offered only "Close" in between.**
- Input: Majed sends a plan for 31 March 2027. Huda opens "Accept", and types "End of March is fine." The other officer sends the plan back. Ten seconds later Majed rewords it, with the target 31 March 2028. Ten seconds after that, Huda presses "Accept these words" once.
- Right: nothing is saved, and she's told that it has changed. NOTES.md says that a verdict, a check or an adoption is stopped once if the reply changes on screen, and so does the ticket for an adoption. It is stopped if Majed only rewords it.
- Got: the 2028 plan is "Plan agreed", with her note, and Inlet's deadline is 31 March 2028. The dialog had swapped in the new plan, but gave no warning.
- The same steps get past "Adopt these words", "Endorse these words", "Send challenge" and "Send it back". All five were seen in Chromium too. In one run, Noura opened a change to adopt, and her first press adopted a dismissal.
- It needs no sending back. While Huda's dialog is open on a change, the other officer accepts it. Then Majed rewords it, or the lesson is tagged with Inlet's H₂S detector too. Either way, her first press makes it "Change verified".

**2. A reply replaces a colleague's newer one at the first press, if that came before any typing.**
- Input: Majed has reported a change. Noura presses "Write your unit's reply", and types nothing yet. Sara adopts Inlet's reply, and Huda accepts that. Ten seconds later, Noura chooses "No, it can't happen here", types her reason over what's in the box, and presses "Send reply" once.
- Right: it's stopped once, by the same line of NOTES.md. It is stopped if she had begun to type.
- Got: it's saved with no warning, and Sweetening goes from "Change verified" to "Needs endorsement". An acceptance doesn't come back, even if the old words do.
- Likewise, if Faisal rewords Inlet's reply while it's on Majed's screen, just before or after Majed presses "Reword", Majed's first press is saved.

**3. One kind of equipment can be listed twice, with and without a space.**
- Input: Huda adds "Knock out drum" and then "Knockout drum". She gives Sulfur the first, and tags the lesson with the second. Khalid dismisses it.
- Right: the second name is refused, since NOTES.md says that comparing names and searching ignore spacing. If that only means the width of a gap, it should say so, and this is for the owner.
- Got: both are listed, and Sulfur settles as "No such equipment", with no endorsement. Typing "knockout" in the picker or the board's search doesn't find "Knock out drum".

**4. The Actions page's search misses a lesson that the board's finds.**
- Input: the lesson is titled "H₂S leak", and Majed sends a plan. Huda searches the Actions page for "H2S".
- Right: the plan's row. NOTES.md says that searching for a lesson ignores subscripts: 'So "H2S" is "H₂S"'.
- Got: "No results".

**5. A reply's history says "No changes" when a dismissal has become a change.**
- Input: Majed dismisses the lesson, and then resends the same text as a change. Huda opens "1 earlier wording".
- Right: "What the last rewording changed" shows that the answer went from a dismissal to a change. That's the very move that an officer has to look out for.
- Got: "No changes".

**6. The Actions page shows an Arabic title out of order if it has a Latin word in it.**
- Input: the lesson is titled "تسرب غاز H2S من باب المستقبل", and a unit sends a plan.
- Right: it runs from right to left, as README.md says and the lesson's own page does.
- Got: its first two words are on the left of "H2S" and the rest on the right, so an Arabic reader meets the end first.

### For the owner to decide

README.md or NOTES.md allows each of these, and I saw each happen. Most were decided before replies could be adopted.

- **Sending back a dismissal doesn't reach its copies.** Noura adopts Inlet's dismissal, and Faisal of Inlet endorses the copy (the second open question). Huda then sends Inlet's back. Sweetening stays "Dismissal endorsed" on the words that she turned down, and Khalid can adopt them from there, which settles Sulfur. Nothing is waiting for Huda. Should she be shown the copies?
- **A unit with none of the equipment can undo a sending back without typing.** Huda sends back Sulfur's dismissal. Khalid adopts Inlet's, which has been challenged and not endorsed. Sulfur settles at once, and Huda isn't told.
- **It can also do so by accident.** Khalid is changing a full stop when Huda sends his dismissal back. His first press is saved, and Sulfur settles, whether or not he saw her reason. Should a sending back stop that press once?
- **A mistyped target can put a unit out of sight for good.** Huda accepts a plan for 2072, and Majed rewords it as a dismissal, which she sends back. Inlet is unsettled, has no row on the Actions page, and isn't overdue until 2072.
- **An officer can complete a lesson and leave no name.** Huda takes the pig receiver off Inlet before it dismisses the lesson, and retires the two units that haven't replied.
- **Two units can endorse each other if the first endorsement is from the first release.** Another shift returned one, and the lesson was complete. The old endorsement also went on counting after a new tag.

## 8 January 2027, second review, at b72538f

The code is as it was above, so those six bugs stand, and I didn't try them again. I looked where that review didn't.

**Tried on the page,** in scenes, many of them in Chromium: joining, invitations, reset links, and losing a role or an account with a page open. A session that ends, a hidden tab, an outage and a restart under an open dialog, and another person signing in over a draft. Two officers editing one unit, lesson or person. A lesson posted with its reply lost, and an old draft of one. The board's pages and search, midnight in the plant, an Arabic browser in another time zone, Arabic spellings of a name, and long names at three widths.

**Tried on the built server:** README.md's steps for putting it online; restarts with another ADMIN_EMAIL; and 1,225 accounts, 24 units and 400 lessons, with 200 callers asking for the board every two seconds. Saves still took about 5 ms. I found no leak or panic. I couldn't try a release, its Dockerfile or a backup, because of bug 7.

The cases use the same plant, and the numbers go on from those above.

### Bugs, worst first

**7. The app can't be put online as README.md says, since the release doesn't build.**
- Input: in a fresh clone, `stet release --verify --target x86_64-linux-gnu`, and then `stet deploy docker`.
- Right: out/ has the server and out/backup, as "Putting it online" says. That's also the only way that README.md gives to take a backup.
- Got: "FAILED: 3 errors. Nothing was built", for unproved guards at lines 173, 220 and 322 of src/responses.stet. `stet deploy docker` then says that there's no release. A plain `stet release` fails in the same way.
- `stet build` works, and the gate passed on this code, so neither catches it. It isn't new: `stet release --no-tests` fails at b4218c3 and 524ff1b too.

**8. After signing in again, the first press acts on words that changed meanwhile.**
- Input: Majed sends a plan for 31 March 2027. Huda opens "Accept", and types "End of March is fine." Her session ends, because its 30 days are up or she changes her password on another device. Majed rewords the plan, with the target 31 March 2028. She signs in where the page asks her to, finds her dialog and note as she left them, and presses "Accept these words" once.
- Right: nothing is saved, and she's told that it has changed, by the same line of NOTES.md as bug 1. It is stopped if the tab was only hidden or offline, or if the server restarted.
- Got: the 2028 plan is "Plan agreed", with her note, and Inlet's deadline is 31 March 2028. The dialog had swapped in the new plan, but gave no warning.
- The same steps get past "Endorse these words", "Adopt these words", "Send it back", a comment and "I've read this". They also get past "Send reply", after an officer has changed the lesson's account. Unlike in bug 1, the dialog never offers only "Close".

**9. A kind of equipment that's typed in the picker but not chosen is dropped without a word, and Enter can post the lesson.**
- Input: Huda fills in a new lesson. Under "Equipment involved" she types "Flare" and presses Enter, which adds it. She then types "Pig reciever", and presses Enter again.
- Right: nothing is posted, and the form stays, so that she can mend the word. The tags decide which dismissals need an endorsement.
- Got: the list says "Nothing matches", but that Enter posts the lesson to every unit, tagged only "Flare". Noura dismisses it, and Sweetening, which has a pig receiver, settles as "No such equipment".
- It needs no misspelling. Huda opens "Edit Sulfur", types "Pig receiver" in full, and presses "Save". The dialog closes as usual, but Sulfur has no equipment, and its dismissal stays settled. "Post to every unit" drops a typed name too.

**10. Reading another unit's reply erases someone's reading of the first.**
- Input: Inlet and Sweetening have replied. Ali presses "I've read this" on Sweetening's. Huda lends him to Inlet's crew, where he marks Inlet's as read, and then moves him back. Neither reply is reworded.
- Right: "Read by 1 of 1 in the crew". A reading belongs to the unit whose wording it's on (rule 20), and NOTES.md only asks for another after a rewording.
- Got: "Read by 0 of 1 in the crew. Still to read it: Ali", and it's back under his "Waiting for you".

**11. An Arabic reason for a withdrawal is out of order if it has a Latin word in it.**
- Input: Huda withdraws the lesson, with the reason "نشر مرتين، انظر الدرس L-002 بدلا منه."
- Right: it runs from right to left, as README.md says and a reply does.
- Got: on the lesson's page, its first four words are on the left of "L-002" and the rest on the right. It's like bug 6, on another screen.

### For the owner to decide

I saw each of these happen, and no rule forbids it.

- **"Keep mine" can take off equipment that the officer was never shown.** Sulfur has dismissed the lesson. Huda is adding a flare to it when the other officer gives it a pig receiver. Her save is stopped with "This changed while you were editing", which doesn't say how. "Keep mine" then settles Sulfur as "No such equipment", and its reply says that Huda took the pig receiver off. A lesson's tags get the same message. Should the form name the other officer's change, as it does for a person's unit?
- **A dismissal that nobody may endorse is waiting for nobody.** Sulfur has no supervisor, Inlet and Sweetening both dismiss the lesson, and Noura endorses Inlet's. The lesson's page says that Sweetening has to make a change, or the officer has to appoint a supervisor. But "Waiting for you" tells Noura, Sara and Huda "You're up to date". Huda only sees "1 to settle" under "Units to chase".
- **The People page doesn't count a retired unit's people as waiting for a unit.** They're locked out and told to ask the officer, but she gets no warning or "Give a unit" button, as she does for a newcomer. Their rows only say "Sweetening (retired)".
