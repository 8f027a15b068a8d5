# Notes

## Open questions
- **Should "Got it" acknowledge a step that's new as well as overtaken?** It doesn't, since the warning doesn't say that the step is new. The step comes back marked as new, and takes a second press.

## Rules that always hold

### Who may do what
| | Viewer | Engineer | Supervisor |
|-|-|-|-|
| See every setting, incident and log entry | yes | yes | yes |
| Open, edit, end and reopen incidents | | yes | yes |
| Log changes and confirm restorations | | yes | yes |
| Release a setting, undo a release, or hand a setting over | | yes | yes |
| Withdraw a change or a confirmation | | their own | anyone's |
| Add and edit settings, and their normal values | | | yes |
| Invite and rename people, give roles, disable accounts, see email addresses | | | yes |

Nobody else sees anything. People get an account only by being invited.

### Values
1. A setting's proper value is its newest change from a still-open incident, or its normal value if there is none. Only changes that *count* are looked at, which leaves out any that are withdrawn or released. Newest means logged last: the server numbers each setting's changes, so there are no ties and nobody's clock matters.
2. Only a supervisor adds a setting, or edits it or its normal value.
3. Confirming a restoration is refused if the proper value has changed since the screen was loaded, even if it has changed back.
4. Nobody is told to undo a change that an open incident still needs: a setting is only ever recorded as set to its proper value.
5. No leftover is forgotten. A setting is listed for as long as it isn't at its proper value, or is in doubt.
6. A setting's unit, or its lack of one, is fixed when it's added. An edit that would change it is refused whole.

### Mistakes
7. A change can be withdrawn only while it counts. It stays on record, but no longer counts towards the proper value. If the setting's recorded value was that change's, nobody knows what it's really at. It's then *in doubt* until someone confirms it or logs a change, even if that value is the proper one.
8. A withdrawn value is a leftover once its incident ends, if nobody has put the setting back. A release doesn't make it one any sooner. If it was logged on top of an older leftover, the setting is no longer put down to the older incident.
9. An incident that has ended can be reopened. Its changes then count again, in their original order, apart from any that were withdrawn, released or handed over.
10. A confirmation can be withdrawn once, until a change is logged to its setting or that's confirmed again. No incident need be open. Confirmations from before the app could do this can't be withdrawn.
11. A setting whose confirmation was withdrawn is in doubt, so it stays listed until someone confirms it or logs a change to it. It's put down to the same incident, if any, as before that confirmation.
12. Withdrawing a confirmation changes no proper value, and no earlier log entry.

### The record
13. A change is logged only against an open incident, and in the name of whoever logged it. A setting that isn't listed takes no changes, since it has no normal value to go back to.
14. A logged change is never rewritten or removed. It can only be marked as withdrawn, released or handed over, or have its release undone.
15. Every new value of a setting, normal or actual, is in the log, and the log is never rewritten.
16. Opening, ending or reopening an incident, logging a change, and withdrawing a change or a confirmation, is in the log too. Nothing is in it that wasn't done.
17. No setting, incident or person is renamed without an entry in the log, which has the old and new wording. The same goes for moving a setting to another system. Retiring a setting and bringing it back are logged too. An invitation is only logged if it renames someone.
18. A restoration is logged under the incident whose value it clears away, or under none if there isn't one. So is its withdrawal.
19. Nothing is backdated. Each change, log entry, and incident's start and end has the time when it was saved.

### Releases and handovers
20. An open incident can release a setting, or hand it to another open incident, if it holds a change to it that counts. The setting may be retired. That applies to all of those changes, and is refused if they aren't the ones that were shown.
21. Releasing a setting gives it exactly the proper value that ending the incident would have, and affects no other setting. It never changes the recorded value, and neither raises nor settles a doubt.
22. A released value that has to be restored is its incident's leftover, even while that's open. Its age counts from the release, even after the incident ends.
23. A release can be undone once, while its incident is open. Its changes then count again, in their original order.
24. A handover changes no setting's proper or recorded value, and doesn't change which settings are listed to restore. Each change keeps its value, author, time and place in the order.
25. A change that counts is held by exactly one incident, which is "its incident" in all these rules. The record always shows which one it was first logged against, and earlier log entries stay under that one.
26. Each release, undoing and handover is one log entry, with who, when and why. It's in the history of the setting and of each incident involved.

### Confirming a system's steps together
27. One press confirms all of its settings, with one entry each, or none of them, even if the server stops partway. If any one of them would be refused by itself, none is confirmed.
28. It changes no setting that's in another system, or that isn't in that list. It's refused if one of its settings has since been moved to another system.
29. Each setting is confirmed just as it would be by itself, and can be withdrawn by itself. The entries are in the list's order, with the same person and time.

### Warnings and new steps
30. A warning names its setting's system, and stays until it's read. That holds even if the setting has since been confirmed, what overtook the step has been put back, or the tab was hidden. It gives the present proper value.
31. "Confirm all" never confirms a step that was overtaken or is new, until the person has acknowledged that.

### What's typed
32. Tidying a value never changes how much a number is.
33. No setting is added, renamed or moved so that it has the name of another in its system. When settings' names, systems or incidents' titles are compared, case is ignored, any run of spaces of any kind counts as one, and invisible characters count as nothing.

## Other rules that a user would notice
- A new setting is taken to be at its normal value.
- Changing a normal value doesn't change the real setting, so it's listed to be restored, unless an open incident needs it.
- Values are compared as text, and case matters. If a setting has a unit, "5", "5.0" and "5s" are all saved as "5 s".
- A unit that begins with a digit or a point, which may be a comma, is only recognized after a space. With "1/min", "121" and "121 1/min" are saved as "121 1/min", and "121/min" as it was typed. A plain number always gets the unit, even one that's all digits.
- A name or a value with nothing visible is refused, and that goes for a person's name too. Any other is saved with the spaces and invisible characters that are inside it.
- Settings or open incidents that were saved with the same name go on working, and can be edited. A new name for one of them has to be free.
- Settings and incidents are never deleted. A setting can be retired while an incident holds it. A retired setting takes no new changes, but is still listed if it needs restoring.
- An incident can't be opened, reopened or renamed with the title of one that's open.
- Ending or reopening an incident is refused if someone has ended or reopened it, logged or withdrawn one of its changes, released a setting from it, undone a release, or handed a setting to or from it, since it was shown.
- An incident can end before its settings are restored. Its screen shows them as they stand now, and not as they stood when it ended.
- A leftover is put down to the incident that last needed its value, and its age counts from when that ended or released it.
- Before a release, the person is told which value to restore and for whom, or who still needs it as it is, or that there's nothing to do.
- An incident that has released a setting can log new changes to it. Each of its releases is undone separately.
- Every incident that has ever held a change lists and counts it, with the incidents that it has passed through, and has its setting in its plan. Withdrawn and released changes aren't handed over.
- A setting whose confirmation was withdrawn still shows the confirmed value as "Set to", and is marked as to restore.
- A step on an engineer's screen never changes unannounced, even if they end its incident themselves. If it's overtaken, or its setting's name, system or instructions are edited, a warning takes its place until they've read it. A handover doesn't overtake it, and only changes which incident it names.
- Someone else's confirmation of an unchanged step ticks it, and so does a change that's logged at its value. It's still warned of if it's then overtaken or edited, or the setting is due again.
- An edit that hasn't reached a screen doesn't stop a confirmation from it. The person then gets the warning in place of their tick.
- A warning gives the system that its step did, and the setting's present instructions. Every other list of settings, changes or log entries shows the system too, except on that setting's own screen.
- Below a list of steps, engineers and supervisors get a "Confirm all" button for each system that has two or more still to confirm, including retired settings and those in doubt. Systems whose names are the same by rule 33 count as one. It asks once, and the steps keep their order and their own buttons. The system is spelled as in its first step, even if that's ticked. The button doesn't wait for unread warnings, but leaves their steps out.
- A step that joins an engineer's list after the screen was loaded is marked as new, even if it's their own doing, or the setting is listed afresh. The exception is a step that appears because they end an incident on that screen, including another incident's leftover. One press acknowledges all the new steps that a list shows, and their own Confirm buttons don't need that. Viewers get no marks.
- "Confirm all" is for the steps that it counted when it was pressed. One that's listed while it's asking is left out. If one of its own is overtaken, edited or confirmed by someone else meanwhile, nothing is confirmed, and the person is told why.
- When a confirmation is withdrawn, the tick on its author's screen says so, and the setting is listed afresh. Anyone else who had that step gets the warning.
- Two people may share a name. Only supervisors change people's names, and the log shows the present name of each person, setting and incident.
- A save that changes several of a setting's name, system and retirement has an entry for each. Edits to notes and instructions aren't logged, and nor is a save that changes nothing.
- The overview's timeline covers at most a week. It has the incidents that are open, ended in that week, or still have leftovers. An incident's hatching starts when it let go of its oldest leftover, even if it's still open.
- A release's entry shows the newest value that it released, and an undoing's or a handover's does likewise. In the download, a handover's incident reads "#1 Storm to #3 Repairs".
