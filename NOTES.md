# Notes

## Open questions

Each has the answer that the app gives today.

- **May two units endorse each other, if another shift wrote one of the replies?** Yes, since the rule about pairs goes by who wrote the words. If Majed writes Inlet's dismissal and Noura endorses it, Faisal, who also supervises Inlet, may endorse hers. The alternative is to bar pairs of units too, which leaves a small plant fewer endorsers.
- **Does anyone check a reply that reports a change?** No. A supervisor can send a challenged dismissal again, word for word, as "Yes, so we changed something", and the unit is settled. The alternative is to let an officer reopen a reply.
- **How long is "never"?** Once Faisal has endorsed Noura's dismissal of a lesson, Noura can't endorse his dismissal of that lesson, even if his endorsement has since lapsed or been taken back. In a small plant that can leave a dismissal that nobody may endorse, and the app then says so.
- **May three supervisors endorse in a ring?** Yes. The brief only forbids pairs.
- **May the second supervisor be from the same unit?** No. A unit can have several supervisors, as for shifts, and they share its one reply.
- **Whose dismissal is it, if two supervisors have worded it?** Both of theirs. Otherwise a colleague could move a comma to get round the rule about pairs.
- **Does "every unit" mean today's units and today's equipment?** Yes. A new unit has to answer the old lessons too, and a unit that gains tagged equipment needs an endorsement for an old dismissal. Either reopens a complete lesson. Likewise, an officer who retires a unit or takes equipment off its list may complete one, even over a challenge, and the app shows no record of who did.
- **Can a supervisor who disagrees block a dismissal?** No. They can challenge it with a reason, which stays on record, but one endorsement is enough.
- **Who reads a crew's comments?** Their own unit and the safety officers. A supervisor who is asked to endorse the reply doesn't.
- **Whose lesson is it, once another officer has corrected it?** Still the one who posted it, even if every word was replaced. The app doesn't show who corrected or withdrew a lesson. The alternative is a line that says "Corrected by".
- **Does an endorsement outlast a new tag, or new equipment?** Yes. It's for the wording, even though its author never considered that equipment, and a complete lesson stays complete. The alternative is to have it lapse when the unit's tagged equipment grows.
- **Does the record keep the names of the time?** No. If an officer renames a person or a kind of equipment, old endorsements and answered lessons show the new name. Two people may have the same name.
- **Does a supervisor count before they accept their invitation?** Yes, even once it has expired. They're named as their unit's supervisor and as someone who can endorse, so the app doesn't warn that nobody can.
- **Is there a limit on rewordings, verdicts or comments?** No. Each reply or verdict saves the lesson's whole record again, so a supervisor with a script could fill the disk: 800 long rewordings in a row took 3.6 GB, until the server had a pause to free it. The alternative is a quota.

## Rules that always hold

From the brief:

1. Two supervisors never endorse each other's dismissals of the same lesson, even by pressing at once.
2. A dismissal needs an endorsement if the unit has any of the tagged equipment.
3. An endorsement comes from a second supervisor: one of another unit, who had no hand in the reply.
4. An endorsement counts only for the wording that was endorsed.
5. A lesson is complete only when every unit has replied, and every dismissal that needs an endorsement has one for its current wording.

Ours:

6. Only a unit's own supervisors reply for it.
7. Nobody writes in someone else's name, except that an officer may correct another's lesson.
8. No wording, endorsement, challenge or comment is ever altered or erased, and no lesson or unit is erased.
9. Once a unit has replied, the lesson's account is fixed, and it never loses a tag.
10. Only a safety officer posts lessons, lists the units and their equipment, and says who works where.
11. An endorsement or a challenge is of the wording that its author read, which has to be a current dismissal that needs an endorsement, from a unit in service.
12. A withdrawn lesson stays as it is, and takes no reply, review, comment or reading.
13. A comment or a reading belongs to the unit whose wording it's on.
14. A lesson has at least one tag.
15. Whatever has to be filled in, such as a reply, a challenge's reason or a name, has something that can be seen.

Who may see and do what:

| | Sees | Does |
|-|-|-|
| A visitor | The sign-in form | Signs in, or makes an account |
| Someone with no unit yet | Nothing about the plant | Waits for a safety officer |
| Crew | Every lesson, the units, how each unit stands, and their own unit's reply and comments | Comments on that reply, and marks it as read |
| A supervisor | The same, and every unit's reply | Replies for their unit, comments on that reply, and endorses or challenges other units' dismissals |
| A safety officer | Everything, with people's email addresses | Posts lessons, keeps the units, equipment and people, and comments on any reply. They can't reply or endorse |

## Other rules

- Dates and times are the plant's, in Saudi time, wherever the reader is.
- A lesson is overdue from the day after its due date, and can still be answered.
- A lesson's near miss can't be in the future, and a new due date can't be in the past.
- A lesson that was posted in error is withdrawn, with a reason. It keeps its number and its replies.
- Any change to a dismissal makes its endorsements and challenges lapse, even if the old words are later put back. Saving it unchanged doesn't.
- A supervisor takes back their endorsement by challenging the dismissal.
- An endorsement still counts after its author moves to another unit or leaves.
- If the lesson or the reply changes while it's on someone's screen, their next reply, verdict, comment, withdrawal or "I've read this" about it is stopped once. What they typed stays, and they can press again.
- A comment stays through a rewording, and is marked as being on an earlier wording. The crew has to mark the new wording as read again. Neither comments nor reading affect whether a lesson is complete.
- Each person works in one unit. Disabling their account takes away their post, and those in a retired unit see nothing until they're given another.
- No two units have the same name or code, and no two kinds of equipment have the same name. A kind can be removed only if no unit has it and no lesson is tagged with it.
- Comparing those names, and searching for a lesson or a kind, both ignore case, accents, Arabic vowel marks, spacing, invisible characters and subscripts. So "H2S" is "H₂S".
- The app only sends mail about accounts. People find new lessons and requests under "Waiting for you".
