# Notes

## Open questions

Each has the answer that the app gives today.

- **Should a withdrawn lesson's replies say what an officer later did to a unit?** They don't, since a withdrawn lesson stays as it is (rule 13). Lines from before the withdrawal stay.
- **Should an officer leave a line if the unit hasn't replied yet?** They don't. So retiring the last unit that owes a reply, or taking its equipment off just before it dismisses the lesson, can still complete a lesson with no name on it.
- **Does a peer's challenge come back if their later endorsement stops counting?** No, since only their latest verdict counts. The unit needs an endorsement, and isn't shown as challenged.

## Rules that always hold

From the brief and the owner:

1. Two supervisors never endorse each other's dismissals of the same lesson, even by pressing at once, and neither do two units. An endorsement is from the unit that its author supervised when they pressed.
2. A dismissal needs an endorsement if the unit has any of the tagged equipment.
3. An endorsement comes from a second supervisor: one of another unit, who had no hand in the reply.
4. An endorsement counts only for the wording that was endorsed. It covers the tagged kinds that the unit had when it was given, and counts only while the unit has no other.
5. A lesson is complete only when every unit has replied, and every dismissal that needs an endorsement has one for its current wording that covers all of that unit's tagged equipment.
6. A line that says what an officer did names the officer who did it, and is never altered or erased.

In rules 1, 4 and 5, an endorsement that was saved with no unit or equipment bars no unit and covers everything (README.md, "Records from earlier releases").

Ours:

7. Only a unit's own supervisors reply for it.
8. Nobody writes in someone else's name, except that an officer may correct another's lesson.
9. No wording, endorsement, challenge or comment is ever altered or erased, and no lesson or unit is erased.
10. Once a unit has replied, the lesson's account is fixed, and it never loses a tag.
11. Only a safety officer posts lessons, lists the units and their equipment, and says who works where.
12. An endorsement or a challenge is of the wording that its author read, which has to be a current dismissal that needs an endorsement, from a unit in service.
13. A withdrawn lesson stays as it is, and takes no reply, review, comment or reading.
14. A comment or a reading belongs to the unit whose wording it's on.
15. A lesson has at least one tag.
16. Whatever has to be filled in, such as a reply, a challenge's reason or a name, has something that can be seen.

Who may see and do what:

| | Sees | Does |
|-|-|-|
| A visitor | The sign-in form | Signs in, or makes an account |
| Someone with no unit yet | Nothing about the plant | Waits for a safety officer |
| Crew | Every lesson, the units, how each unit stands, and their own unit's reply and comments | Comments on that reply, and marks it as read |
| A supervisor | The same, and every unit's reply | Replies for their unit, comments on that reply, and endorses or challenges other units' dismissals |
| A safety officer | Everything, with people's email addresses | Posts lessons, keeps the units, equipment and people, and comments on any reply. They can't reply or endorse |

## Other rules

- Dates and times are the plant's, in Saudi time, wherever the reader is.
- A lesson is overdue from the day after its due date, and can still be answered.
- A lesson's near miss can't be in the future, and a new due date can't be in the past.
- A lesson that was posted in error is withdrawn, with a reason. It keeps its number and its replies.
- Any change to a dismissal makes its endorsements and challenges lapse, even if the old words are later put back. Saving it unchanged doesn't.
- Only each peer's latest verdict on a wording counts. A supervisor takes back their endorsement by challenging the dismissal.
- An endorsement that doesn't cover all of the unit's tagged equipment stays on record, with the kinds that it leaves out named beside it. Its author may endorse again with no rewording, and two partial endorsements don't add up to one. It counts again if those kinds come off the unit.
- A supervisor who is barred from endorsing a dismissal is told why, isn't listed or asked as an endorser, and may still challenge it.
- An endorsement still counts after its author moves to another unit or leaves.
- If the lesson or the reply changes while it's on someone's screen, their next reply, verdict, comment, withdrawal or "I've read this" about it is stopped once. So is a verdict, if the unit's tagged equipment changes. What they typed stays, and they can press again.
- If a dismissal becomes a reported change while a peer's review dialog is open, the dialog says that it needs no review, and offers no verdict. Their note stays until they close it.
- A lesson shows "Corrected by", with the officer's name and the time, for each saved change to its account, tags or due date, and likewise "Withdrawn by". Saving it unchanged adds nothing, and nor does putting the same tags in another order.
- If an officer takes tagged equipment off a unit that has replied, or retires it, its reply says who did what, and when, to everyone who may read that reply. The line stays if the change is undone, and doesn't affect completion.
- A comment stays through a rewording, and is marked as being on an earlier wording. The crew has to mark the new wording as read again. Neither comments nor reading affect whether a lesson is complete.
- A supervisor who hasn't accepted their invitation isn't named as an endorser, and is marked "(invited)" on the Units page. They still count for the setup step "Give every unit a supervisor", and invited crew count as crew.
- Each person works in one unit. Disabling their account takes away their post, and those in a retired unit see nothing until they're given another.
- No two units have the same name or code, and no two kinds of equipment have the same name. A kind can be removed only if no unit has it and no lesson is tagged with it.
- Comparing those names, and searching for a lesson or a kind, both ignore case, accents, Arabic vowel marks, spacing, invisible characters and subscripts. So "H2S" is "H₂S".
- The app only sends mail about accounts. People find new lessons and requests under "Waiting for you".

The owner has decided these:

- "Never" has no end. An endorsement bars its return, between people and between units, even once it has lapsed or been taken back. In a small plant that can leave a dismissal that nobody may endorse, and the app then says so.
- Three supervisors, or three units, may endorse in a ring.
- A unit can have several supervisors, as for shifts. They share its one reply, and a dismissal belongs to each of them who has worded it.
- A reported change settles a unit, and nobody checks it, even if it repeats a challenged dismissal word for word.
- "Every unit" means today's units and today's equipment. A new unit has to answer the old lessons too, and a unit that gains tagged equipment needs an endorsement for an old dismissal. Retiring a unit or taking equipment off it may complete a lesson, even over a challenge.
- A challenge stays on record, but doesn't block a dismissal. One endorsement is enough.
- A crew's comments are read by their own unit and the safety officers, and not by a supervisor who is asked to endorse the reply.
- A corrected lesson still belongs to the officer who posted it.
- People and equipment are shown by their present names, in old records too. Two people may have the same name.
- There's no quota on rewordings, verdicts or comments, so a supervisor with a script could fill the disk.
