# Reviews

## 8 January 2027, at b06968f

**Tried on the page,** in scenes, some of them in Chromium: each dialog and the reply form while someone else rewords, adopts, checks, retags, moves the reader or withdraws the lesson. Also drafts through a reload and on two lessons, a double click, odd dates and addresses, Arabic text, a phone and paper.

**Tried on the built server:** visitors, people with no unit and crew; odd text and ids; 24 units and 400 lessons of the longest texts, with 23 adoptions at once on each; every supervisor endorsing every other at once; 300 rewordings; a kill and a restart; and data that the first release saved. I found no swap, leak, panic or lost data there, and the queries that I timed took about 0.2 s at most.

The cases below use the plant in src/shifts.tests (`before_any_reply`).

### Bugs, worst first

**1. An open dialog acts on new words at the first press, if it offered only "Close" in between.**
- Input: Majed sends a plan for 31 March 2027. Huda opens "Accept", and types "End of March is fine." The other officer sends the plan back. Ten seconds later Majed rewords it, with the target 31 March 2028. Ten seconds after that, Huda presses "Accept these words" once.
- Right: nothing is saved, and she's told that it has changed. NOTES.md says that a verdict, a check or an adoption is stopped once if the reply changes on screen, and so does the ticket for an adoption. It is stopped if Majed only rewords it.
- Got: the 2028 plan is "Plan agreed", with her note, and Inlet's deadline is 31 March 2028. The dialog had swapped in the new plan, but gave no warning.
- The same steps get past "Adopt these words", "Endorse these words", "Send challenge" and "Send it back". All five were seen in Chromium too. In one run, Noura opened a change to adopt, and her first press adopted a dismissal.
- It needs no sending back. While Huda's dialog is open on a change, the other officer accepts it. Then Majed rewords it, or the lesson is tagged with Inlet's H₂S detector too. Either way, her first press makes it "Change verified".

**2. A reply replaces a colleague's newer one at the first press, if that came before any typing.**
- Input: Majed has reported a change. Noura presses "Write your unit's reply", and types nothing yet. Sara adopts Inlet's reply, and Huda accepts that. Ten seconds later, Noura chooses "No, it can't happen here", types her reason over what's in the box, and presses "Send reply" once.
- Right: it's stopped once, by the same line of NOTES.md. It is stopped if she had begun to type.
- Got: it's saved with no warning, and Sweetening goes from "Change verified" to "Needs endorsement". An acceptance doesn't come back, even if the old words do.
- Likewise, if Faisal rewords Inlet's reply while it's on Majed's screen, just before or after Majed presses "Reword", Majed's first press is saved.

**3. One kind of equipment can be listed twice, with and without a space.**
- Input: Huda adds "Knock out drum" and then "Knockout drum". She gives Sulfur the first, and tags the lesson with the second. Khalid dismisses it.
- Right: the second name is refused, since NOTES.md says that comparing names and searching ignore spacing. If that only means the width of a gap, it should say so, and this is for the owner.
- Got: both are listed, and Sulfur settles as "No such equipment", with no endorsement. Typing "knockout" in the picker or the board's search doesn't find "Knock out drum".

**4. The Actions page's search misses a lesson that the board's finds.**
- Input: the lesson is titled "H₂S leak", and Majed sends a plan. Huda searches the Actions page for "H2S".
- Right: the plan's row. NOTES.md says that searching for a lesson ignores subscripts: 'So "H2S" is "H₂S"'.
- Got: "No results".

**5. A reply's history says "No changes" when a dismissal has become a change.**
- Input: Majed dismisses the lesson, and then resends the same text as a change. Huda opens "1 earlier wording".
- Right: "What the last rewording changed" shows that the answer went from a dismissal to a change. That's the very move that an officer has to look out for.
- Got: "No changes".

**6. The Actions page shows an Arabic title out of order if it has a Latin word in it.**
- Input: the lesson is titled "تسرب غاز H2S من باب المستقبل", and a unit sends a plan.
- Right: it runs from right to left, as README.md says and the lesson's own page does.
- Got: its first two words are on the left of "H2S" and the rest on the right, so an Arabic reader meets the end first.

### For the owner to decide

README.md or NOTES.md allows each of these, and I saw each happen. Most were decided before replies could be adopted.

- **Sending back a dismissal doesn't reach its copies.** Noura adopts Inlet's dismissal, and Faisal of Inlet endorses the copy (the second open question). Huda then sends Inlet's back. Sweetening stays "Dismissal endorsed" on the words that she turned down, and Khalid can adopt them from there, which settles Sulfur. Nothing is waiting for Huda. Should she be shown the copies?
- **A unit with none of the equipment can undo a sending back without typing.** Huda sends back Sulfur's dismissal. Khalid adopts Inlet's, which has been challenged and not endorsed. Sulfur settles at once, and Huda isn't told.
- **It can also do so by accident.** Khalid is changing a full stop when Huda sends his dismissal back. His first press is saved, and Sulfur settles, whether or not he saw her reason. Should a sending back stop that press once?
- **A mistyped target can put a unit out of sight for good.** Huda accepts a plan for 2072, and Majed rewords it as a dismissal, which she sends back. Inlet is unsettled, has no row on the Actions page, and isn't overdue until 2072.
- **An officer can complete a lesson and leave no name.** Huda takes the pig receiver off Inlet before it dismisses the lesson, and retires the two units that haven't replied.
- **Two units can endorse each other if the first endorsement is from the first release.** Another shift returned one, and the lesson was complete. The old endorsement also went on counting after a new tag.
