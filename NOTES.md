# Notes

## Open questions

There are none.

## Rules that always hold

From the brief and the owner:

1. Two supervisors never endorse each other's dismissals of the same lesson, even by pressing at once, and neither do two units. An endorsement is from the unit that its author supervised when they pressed.
2. A dismissal needs an endorsement if the unit has any of the tagged equipment.
3. An endorsement comes from a second supervisor: one of another unit, who had no hand in the reply.
4. An endorsement counts only for the wording that was endorsed. It covers the tagged kinds that the unit had when it was given, and counts only while the unit has no other.
5. A lesson is complete only when every unit has replied, and every dismissal that needs an endorsement has one for its current wording that covers all of that unit's tagged equipment.
6. A line that says what an officer did names the officer who did it, and is never altered or erased.
7. A change settles its unit only while an officer who had no hand in the reply has accepted its current wording, covering all of the unit's tagged equipment.
8. A lesson is never complete while any unit in service has a plan or a sent-back wording as its reply.
9. Only an officer can move a deadline.
10. An adopted wording has exactly the words that its supervisor saw, and always names who wrote them and who adopted them.
11. Adopting never changes another unit's reply, standing or deadline.

In rules 1, 4 and 5, an endorsement that was saved with no unit or equipment bars no unit and covers everything. Rule 7 leaves out a change that was reported before there were checks (README.md, "Records from earlier releases").

Ours:

12. Only a unit's own supervisors reply for it.
13. Nobody writes in someone else's name, except that an officer may correct another's lesson.
14. No wording, endorsement, challenge, check or comment is ever altered or erased, and no lesson or unit is erased.
15. Once a unit has replied, the lesson's account is fixed, and it never loses a tag.
16. Only a safety officer posts lessons, checks replies, lists the units and their equipment, and says who works where.
17. An endorsement or a challenge is of the wording that its author read, which has to be a current dismissal that needs an endorsement, from a unit in service.
18. A check is of the wording that its officer read, which has to be a current one, from a unit in service. No dismissal is accepted, and a sent-back wording takes no more checks or verdicts.
19. A withdrawn lesson stays as it is, and takes no reply, review, check, comment or reading.
20. A comment or a reading belongs to the unit whose wording it's on.
21. A lesson has at least one tag.
22. Whatever has to be filled in, such as a reply, a part of a plan, a reason or a name, has something that can be seen.

From the owner, about the page:

23. Equipment that an officer typed is never left out of a lesson or a unit without their being told.
24. Nobody's first press acts on words that were replaced while they had them open.

Who may see and do what:

| | Sees | Does |
|-|-|-|
| A visitor | The sign-in form | Signs in, or makes an account |
| Someone with no unit yet | Nothing about the plant | Waits for a safety officer |
| Crew | Every lesson, the units, each unit's standing and deadline, and their own unit's reply, with its checks, its row on the Actions page and its comments | Comments on that reply, and marks it as read |
| A supervisor | The same, and every unit's reply, checks and row | Replies for their unit or adopts another unit's reply, comments on their unit's reply, and endorses or challenges other units' dismissals |
| A safety officer | Everything, with people's email addresses | Posts lessons, keeps the units, equipment and people, accepts replies or sends them back, and comments on any reply. They can't reply, adopt or endorse |

## Other rules

- Dates and times are the plant's, in Saudi time, wherever the reader is.
- A reply is a change, a plan or a dismissal. A plan says what will change (up to 3,000 characters, like any reply), what keeps people safe meanwhile (1,000), who's responsible (100) and a target date. Changing any part is a rewording. Peers review only dismissals.
- A new target can't be in the past, but a rewording may keep the current plan's target after it has passed.
- A supervisor may adopt another unit's current reply, after confirming its words. The whole answer becomes their unit's first reply or a rewording of it, and nothing is saved if their reply already says just that, even if it has been sent back.
- An adopted wording says "Written by Majed for Inlet. Adopted by Noura", with the time of adoption, to everyone who may read the adopting unit's reply, and keeps that line among the earlier wordings. Adopting an adopted wording names the first writer and unit.
- No verdict, check, comment or reading comes with an adopted wording, and it doesn't follow the original. A change from before there were checks is "To be checked" once it's adopted.
- Nobody can adopt a sent-back wording, a retired unit's reply, anything on a withdrawn lesson, or an old wording that looks empty. Nor can they adopt a plan whose target has passed, even if their own plan has that target, and the page tells them so. A copy that another unit adopted earlier is judged by itself.
- Whoever adopts a wording has worded their unit's reply, and so has everyone who had a hand in the first wording.
- A change or a plan is "To be checked" until an officer accepts it, with an optional note, or sends it back, with a reason. Each has up to 1,000 characters. An accepted change is "Change verified", and is settled. An accepted plan is "Plan agreed", and isn't.
- An acceptance counts only for its wording, and only while it covers all of the unit's tagged equipment. Otherwise it stays on record, with the kinds that it leaves out named beside it, and the reply can be accepted again. Two partial acceptances don't add up to one. While one counts, no officer can add another. It still counts after its officer leaves.
- An officer who ever worded a reply is told why they can't accept it, isn't asked to, and may still send it back.
- Any current reply can be sent back, even a settled one. It's then "Sent back" until it's reworded, and saving it unchanged isn't a rewording.
- A unit's deadline for a lesson is the target of its latest accepted plan that hasn't been sent back, or else the lesson's due date. Rewording and new equipment don't move it.
- An unsettled unit is overdue from the day after its deadline, and can still answer. A lesson is overdue just when one of its units is, so never in a plant with no units.
- The board dates and sorts an open lesson by the earliest deadline among its unsettled units. "Units to chase" and "Waiting for you" go by each unit's own.
- "Waiting for you" gives an officer each reply to be checked that they may accept. It gives a supervisor their unit's sent-back replies too, and its agreed plans from seven days before the deadline.
- The Actions page lists each current plan, whatever its standing, but none of a withdrawn lesson or a retired unit. The earliest target comes first, then the lower lesson number, then the older unit. A row is overdue by its unit's deadline, which may not be its target.
- A lesson's near miss can't be in the future, and a new due date can't be in the past.
- A lesson that was posted in error is withdrawn, with a reason. It keeps its number and its replies.
- Any change to a dismissal makes its endorsements and challenges lapse, even if the old words are later put back. Saving it unchanged doesn't.
- Only each peer's latest verdict on a wording counts. A supervisor takes back their endorsement by challenging the dismissal.
- An endorsement that doesn't cover all of the unit's tagged equipment stays on record, with the kinds that it leaves out named beside it. Its author may endorse again with no rewording, and two partial endorsements don't add up to one. It counts again if those kinds come off the unit.
- A supervisor who is barred from endorsing a dismissal is told why, isn't listed or asked as an endorser, and may still challenge it.
- An endorsement still counts after its author moves to another unit or leaves.
- If the lesson or the reply changes while it's on someone's screen, their next reply, verdict, check, comment, withdrawal or "I've read this" about it is stopped once. So is a verdict or a check, if the unit's tagged equipment changes, and an adoption, if the lesson or either unit's wording does. What they typed stays, and they can press again.
- That stop comes however long ago the change was, whatever a dialog offered in between, and after signing in again. It comes even if the change was undone, unless a colleague reworded a reply and put it back while the supervisor was typing theirs. A double click, tap or Enter is one press. A supervisor's own reply or adoption stops nothing in the tab that sent it.
- A page that's reloaded starts afresh, and stops no press for an earlier change. One that nobody has clicked or typed in may reload by itself when its session ends.
- If a dismissal becomes a change or a plan, or is sent back, while a peer's review dialog is open, the dialog says that it needs no review, and offers no verdict. An officer's dialog likewise says when their check can no longer be given. The note stays until they close it. The dialog for adopting also says when that's no longer possible.
- A lesson shows "Corrected by", with the officer's name and the time, for each saved change to its account, tags or due date, and likewise "Withdrawn by". Saving it unchanged adds nothing, and nor does putting the same tags in another order.
- If an officer takes tagged equipment off a unit that has replied, or retires it, its reply says who did what, and when, to everyone who may read that reply. The line stays if the change is undone, and doesn't affect completion.
- A comment stays through a rewording, and is marked as being on an earlier wording. The crew has to mark the new wording as read again. Neither comments nor reading affect whether a lesson is complete.
- A supervisor who hasn't accepted their invitation isn't named as an endorser, and is marked "(invited)" on the Units page. They still count for the setup step "Give every unit a supervisor", and invited crew count as crew.
- Each person works in one unit. Disabling their account takes away their post, and those in a retired unit see nothing until they're given another.
- A lesson or a unit isn't saved while its equipment picker has text that hasn't been chosen or cleared, unless that's only spaces. The form stays as it was, and names the text. Enter in the picker never sends the form.
- No two units have the same name or code, and no two kinds of equipment have the same name. A kind can be removed only if no unit has it and no lesson is tagged with it.
- Comparing those names, and searching for a lesson or a kind, both ignore case, accents, Arabic vowel marks, spaces, hyphens, dashes, invisible characters and subscripts. So "H2S" is "H₂S", and "Knockout drum" is "Knock-out drum". Names are shown as they were typed.
- In a lesson's story and advice, a searched word only runs across a space if it begins a word there. So "knockout" finds "knock out", but "gas" doesn't find "leaking as". The Actions page finds a lesson by its number and title.
- The picker lists first the kinds that are spaced as typed, and Enter chooses the first.
- A twin that an earlier release saved can keep its name or code, or be respelled, so long as it still differs from the other in a space or a hyphen. Once it has been given a different one, it can't become a twin again.
- The app only sends mail about accounts. People find new lessons and requests under "Waiting for you".

The owner has decided these:

- "Never" has no end. An endorsement bars its return, between people and between units, even once it has lapsed or been taken back. In a small plant that can leave a dismissal that nobody may endorse, and the app then says so.
- Three supervisors, or three units, may endorse in a ring.
- A unit can have several supervisors, as for shifts. They share its one reply, and a dismissal belongs to each of them who has worded it.
- "Every unit" means today's units and today's equipment. A new unit has to answer the old lessons too, and a unit that gains tagged equipment needs an endorsement for an old dismissal. Retiring a unit or taking equipment off it may complete a lesson, even over a challenge.
- A challenge stays on record, but doesn't block a dismissal. One endorsement is enough.
- A crew's comments are read by their own unit and the safety officers, and not by a supervisor who is asked to endorse the reply.
- A corrected lesson still belongs to the officer who posted it.
- People and equipment are shown by their present names, in old records too. Two people may have the same name.
- There's no quota on rewordings, verdicts or comments, so a supervisor with a script could fill the disk.
- A withdrawn lesson's replies don't say what an officer later did to a unit. Lines from before the withdrawal stay.
- An officer leaves no line if the unit hasn't replied yet. So retiring the last unit that owes a reply, or taking its equipment off just before it dismisses the lesson, can complete a lesson with no name on it.
- A peer's challenge doesn't come back if their later endorsement stops counting. The unit needs an endorsement, and isn't shown as challenged.
- A sent-back reply that comes back as a dismissal is treated like any other, and doesn't return to an officer. So a unit with none of the tagged equipment settles as soon as it rewords it, however slightly. An officer can send it back again.
- Once an agreed plan has been reworded, only accepting another plan moves its unit's deadline. Sending back the current wording leaves the earlier plan's target in place, and moving the lesson's due date doesn't affect that unit.
- An officer may accept a plan whose target has passed. The unit is then overdue at once.
- The writer of adopted words may not endorse or accept them for the adopting unit. That goes for anyone who had a hand in the first wording, and lasts through rewordings. It counts as their dismissal under rule 1 too, so they and its endorser can't endorse each other. In a small plant this can leave nobody free to endorse.
- The writer's colleague on another shift may endorse an adopted dismissal if they never worded it, though their own unit says the same. So may a supervisor who only adopted those words for another unit. The dismissal is the adopting unit's alone, when it comes to two units endorsing each other.
- Sending back a dismissal doesn't reach its adopted copies, and the officer isn't shown them. They keep their standing, and can be adopted in turn.
- A unit with none of the tagged equipment can settle a sent-back dismissal by adopting another unit's, even a challenged one. The officer isn't told.
- A sending back doesn't stop the next press of a supervisor who is already rewording that reply.
- A target may be any distance ahead. If an agreed plan is reworded as something else, its unit has no row on the Actions page, and isn't overdue until that target has passed.
- An endorsement that has no unit on record can be returned by another shift of the unit that it endorsed, and goes on counting after a new tag.
- If two officers edit a unit's equipment or a lesson's tags at once, the later is told that it has changed, but not how. "Keep mine" saves their own list, which may take off what the other added.
- A dismissal that nobody may endorse is under nobody's "Waiting for you". The lesson's page says so, and "Units to chase" counts it.
- The People page doesn't count a retired unit's people as waiting for a unit. Their rows only say that it's retired.
