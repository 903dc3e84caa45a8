# Notes

README.md explains the words *wording*, *verdict* and *check*.

## Open questions

There are none.

## Rules that always hold

From the brief and the owner:

1. Two supervisors never endorse each other's dismissals of the same lesson, even by pressing at once, and neither do two units. An endorsement is from the unit that its author supervised when they pressed. It bars its return even once it has lapsed or been taken back.
2. A dismissal needs an endorsement, from a supervisor of another unit, if its unit has any of the tagged equipment. A change needs a safety officer's acceptance.
3. A lesson is complete only when every unit in service has replied, and each reply has the endorsement or the acceptance that it needs. It's never complete while one of those replies is a plan or has been sent back.
4. An endorsement or an acceptance counts only for the wording that it was given to, even if the same words are later put back. It covers the tagged kinds that the unit then had, and counts only while the unit has no other, so two partial ones don't add up. One that falls short stays on record, with the kinds that it leaves out named beside it. It can be given again with no rewording, and counts again if those kinds come off the unit. Its author's moving or leaving makes no difference.
5. Nobody reviews or accepts a reply that they had a hand in, and under rule 1 it's their dismissal. Those are the supervisors who have ever worded it, by writing or by adopting, and everyone who had a hand in the first wording of any words that it has adopted. They don't include a colleague on another shift who never worded it, or a supervisor who only adopted the same words for another unit. Between units, an adopted dismissal is the adopting unit's alone.
6. An adopted wording has exactly the words that its supervisor saw, and always names who wrote them and who adopted them.
7. Adopting never changes another unit's reply, standing or deadline.
8. Only an officer can move a deadline.
9. A line that says what an officer did names the officer who did it, and is never altered or erased.
10. Equipment that an officer typed is never left out of a lesson or a unit without their being told.
11. Nobody's first press acts on words that were replaced while they had them open. That press is stopped, what they typed stays, and they can press again.
    - A change to the lesson stops a reply, an adoption or a withdrawal. A new wording stops a reply, a verdict, a check, a comment or "I've read this" about it, and an adoption by or from its unit. A change to the unit's tagged equipment stops a verdict or a check.
    - The stop comes however long ago the change was, whatever a dialog offered in between, and after signing in again. It comes even if the change was undone, unless a colleague reworded a reply and put it back while the supervisor was typing theirs.
    - A double click, tap or Enter is one press.
    - A supervisor's own reply or adoption stops nothing in the tab that sent it. Nor does a sending back stop a supervisor who is already rewording that reply.
    - A page that's reloaded starts afresh, and stops no press for an earlier change. One that nobody has clicked or typed in may reload by itself when its session ends.

Rules 1 to 4 make the exceptions that README.md gives under "Records from earlier releases".

Ours:

12. Only a unit's own supervisors reply for it.
13. Nobody writes in someone else's name, except that an officer may correct another's lesson.
14. No wording, verdict, check or comment is ever altered or erased, and no lesson or unit is erased.
15. A lesson has at least one tag. Once a unit has replied, it never loses one, and its account is fixed.
16. Only a safety officer posts lessons, checks replies, lists the units and their equipment, and says who works where.
17. A verdict or a check is of the wording that its author read, which has to be a current one, from a unit in service, that hasn't been sent back. A verdict is only given to a dismissal that needs an endorsement, and no dismissal is accepted.
18. A withdrawn lesson stays as it is, and takes no reply, verdict, check, comment or reading.
19. A comment or a reading belongs to the unit whose wording it's on.
20. Whatever has to be filled in, such as a reply, a part of a plan, a reason or a name, has something that can be seen.
21. Each person sees and does only what this table gives them.

| | Sees | Does |
|-|-|-|
| A visitor | The sign-in form | Signs in, or makes an account |
| Someone with no unit in service | Nothing about the plant | Waits for a safety officer |
| Crew | Every lesson, the units, each unit's standing and deadline, and their own unit's reply, with its checks, its row on the Actions page and its comments | Comments on that reply, and marks it as read |
| A supervisor | The same, and every unit's reply, checks and row, but no other unit's comments | Replies for their unit or adopts another unit's reply, comments on their unit's reply, and endorses or challenges other units' dismissals |
| A safety officer | Everything, with people's email addresses | Posts lessons, keeps the units, equipment and people, accepts replies or sends them back, and comments on any reply. They can't reply, adopt or endorse |

## Other rules

Those marked (owner) are the owner's decisions.

### Lessons

- A lesson's near miss can't be in the future, and a new due date can't be in the past.
- A lesson that was posted in error is withdrawn, with a reason. It keeps its number and its replies.
- A lesson shows each correction as "Corrected by", and its withdrawal as "Withdrawn by". Putting the same tags in another order isn't a correction. A corrected lesson still belongs to the officer who posted it (owner).
- "Every unit" means today's units and today's equipment. A new unit has to answer the old lessons too, and a unit that gains tagged equipment needs an endorsement for an old dismissal. Retiring a unit or taking equipment off it may complete a lesson, even over a challenge (owner).
- The line that says who retired a unit or took equipment off it is shown to everyone who may read that reply. It stays if the change is undone, and doesn't affect completion. A unit that hasn't replied gets none, so an officer can complete a lesson and leave no name on it (owner).

### Replies

- A unit can have several supervisors, as for shifts, and they share its one reply (owner).
- A plan says what will change (up to 3,000 characters, like any reply), what keeps people safe meanwhile (1,000), who's responsible (100) and a target date. Changing any part is a rewording.
- An adoption, which the supervisor first confirms, becomes their unit's first reply or a rewording of it. If their reply already says just that, nothing is saved, even if it has been sent back.
- An adopted wording says "Written by Majed for Inlet. Adopted by Noura", with the time of adoption, and keeps that line among the earlier wordings.
- A plan whose target has passed can't be adopted even by a unit whose own plan has that target, and the page says why.
- An adopted copy is judged by itself, and doesn't follow the original. If that's sent back, the copies keep their standing and can be adopted in turn, and the officer isn't shown them (owner).
- A comment stays through a rewording, and is marked as being on an earlier wording. So is one that's sent before the page has heard of the rewording. The crew has to mark the new wording as read again.
- There's no quota on rewordings, verdicts or comments, so a supervisor with a script could fill the disk (owner).

### Verdicts

- Only each peer's latest verdict on a wording counts, and a rewording makes them all lapse. A supervisor takes back their endorsement by challenging the dismissal.
- A challenge stays on record, but doesn't block a dismissal, and one endorsement is enough. If its author later endorses and that stops counting, the challenge doesn't come back (owner).
- Three supervisors, or three units, may endorse in a ring (owner).
- A supervisor who is barred from endorsing a dismissal is told why, and isn't listed or asked as an endorser. If rule 1 is all that bars them, they may still challenge it.
- In a small plant, there may be nobody who may endorse a dismissal. The lesson's page says so and "Units to chase" counts it, but it's under nobody's "Waiting for you" (owner).
- If a dismissal becomes a change or a plan, or is sent back, while a peer's review dialog is open, the dialog says that it needs no review, and offers no verdict. The dialogs for a check and an adoption likewise say when that's no longer possible. A note stays until they're closed.

### Checks

- A change or a plan is "To be checked" until an officer accepts it, with an optional note, or sends it back, with a reason. Each has up to 1,000 characters. An accepted change is "Change verified", and an accepted plan is "Plan agreed". While one acceptance counts, no officer can add another.
- An officer who had a hand in a reply is told why they can't accept it, isn't asked to, and may still send it back.
- Any current reply can be sent back, even a settled one. It's then "Sent back" until it's reworded.
- A target may be any distance ahead, and an officer may accept one that has passed, which makes the unit overdue at once. If an agreed plan is reworded as something else, its unit has no row on the Actions page, and isn't overdue until that target has passed (owner).

### The board and the Actions page

- Dates and times are the plant's, in Saudi time, wherever the reader is. A unit is overdue from the day after its deadline, and can still answer.
- The board sorts open lessons by their dates. "Units to chase" and "Waiting for you" go by each unit's own deadline.
- "Waiting for you" gives an officer each reply to be checked that they may accept. It gives a supervisor their unit's sent-back replies too, and its agreed plans from seven days before the deadline. People find new lessons and requests there, since the app only sends mail about accounts.
- The Actions page lists each current plan, whatever its standing. The earliest target comes first, then the lower lesson number, then the older unit. A row is overdue by its unit's deadline, which may not be its target.

### Names and searching

- No two units have the same name or code, and no two kinds of equipment have the same name. A kind can be removed only if no unit has it and no lesson is tagged with it.
- Comparing those names, and searching for a lesson or a kind, both ignore case, accents, Arabic vowel marks, spaces, hyphens, dashes, invisible characters and subscripts. So "H2S" is "H₂S", and "Knockout drum" is "Knock-out drum". Names are shown as they were typed.
- A twin that an earlier release saved can be respelled, so long as it still differs from the other in a space or a hyphen. Once it has been given a different name or code, it can't become a twin again.
- In a lesson's story and advice, a searched word only runs across a space if it begins a word there. So "knockout" finds "knock out", but "gas" doesn't find "leaking as". The Actions page finds a lesson by its number and title.
- The equipment picker lists first the kinds that are spaced as typed. Enter chooses the first, and never sends the form. While the picker has text that hasn't been chosen or cleared, other than spaces, the form isn't saved, stays as it was, and names that text.
- If two officers edit a unit's equipment or a lesson's tags at once, the later is told that it has changed, but not how. "Keep mine" saves their own list, which may take off what the other added (owner).

### People

- Each person works in one unit, and disabling their account takes away their post.
- A supervisor who hasn't accepted their invitation isn't named as an endorser, and is marked "(invited)" on the Units page. They still count for the setup step "Give every unit a supervisor", and invited crew count as crew.
- People and equipment are shown by their present names, in old records too. Two people may have the same name (owner).
- The People page doesn't count a retired unit's people as waiting for a unit. Their rows only say that it's retired (owner).
