# Notes

## Rules that always hold

### Who may do what
| | Viewer | Engineer | Supervisor |
|-|-|-|-|
| See every setting, incident and log entry | yes | yes | yes |
| Open, edit, end and reopen incidents | | yes | yes |
| Log changes and confirm restorations | | yes | yes |
| Release a setting, undo a release, or hand a setting over | | yes | yes |
| Withdraw a change or a confirmation | | their own | anyone's |
| Add and edit settings, and their normal values | | | yes |
| Invite and rename people, give roles, disable accounts, see email addresses | | | yes |

Nobody else sees anything. People get an account only by being invited.

### Values
1. A setting's proper value is its newest change that *counts*, or else its normal value. A change counts while its incident is open, unless it's withdrawn or released. Newest means logged last, whatever anyone's clock says, and a change that counts again keeps its place in that order.
2. Confirming a restoration is refused if the proper value has changed since the screen was loaded, even if it has changed back.
3. Nobody is told to undo a change that an open incident still needs: a setting is only ever recorded as set to its proper value.
4. No leftover is forgotten. A setting is listed for as long as it isn't at its proper value, or is in doubt, even if it's retired.
5. A leftover is put down to the incident that last needed its value. Its age counts from its release, if it had one, and otherwise from that incident's end.
6. A setting's unit, or its lack of one, is fixed when it's added. An edit that would change it is refused whole.

### Mistakes
7. A change can be withdrawn only while it counts. A confirmation can be withdrawn once, until a change is logged to its setting or that's confirmed again, and no incident need be open.
8. If a setting's recorded value is that of a withdrawn change or confirmation, it's *in doubt* until someone confirms it or logs a change to it, even if that value is the proper one.
9. A withdrawn change's value is a leftover once its incident ends, and a release doesn't make it one any sooner. If it was logged on top of an older leftover, the setting is no longer put down to the older incident.
10. Withdrawing a confirmation changes no proper or recorded value. The setting is put down to the same incident, if any, as before that confirmation.
11. An incident that has ended can be reopened. The changes that it still holds then count again, unless they were withdrawn or released.

### Releases and handovers
12. An open incident can release a setting, or hand it to another open incident, if it holds a change to it that counts. That applies to all of those changes, and is refused if they aren't the ones that were shown. It never changes the recorded value, and neither raises nor settles a doubt.
13. Releasing a setting gives it exactly the proper value that ending the incident would have, and affects no other setting. If it then has to be restored, it's that incident's leftover, even while that's open. Each release can be undone once, by itself, while its incident is open.
14. A handover changes no proper value, and doesn't change which settings are listed. A change is held by exactly one incident, which is "its incident" in all these rules. The record always shows which one it was first logged against, and earlier log entries stay under that one.

### The record
15. A change is logged only against an open incident, to a setting that's listed and not retired, and in the name of whoever logged it.
16. No setting, incident, change or log entry is ever removed, and no change or entry is rewritten. A change can only be marked as withdrawn, released or handed over, or have its release undone.
17. Each of these is in the log, and nothing is in it that wasn't done:
    - a setting's new value, normal or actual, and its being retired or brought back
    - opening, ending or reopening an incident
    - logging a change, and withdrawing a change or a confirmation
    - a release, an undoing or a handover, as one entry with its reason, which is in the history of the setting and of each incident involved
    - renaming a setting, an incident or a person, or moving a setting to another system, with the old and new wording.
18. A restoration is logged under the incident whose value it clears away, or under none if there isn't one. So is its withdrawal.
19. Nothing is backdated. Each change, log entry, and incident's start and end has the time when it was saved.

### Steps on a screen
20. A step on an engineer's screen never changes unannounced, even by their own doing. If it's overtaken, or its setting's name, system or instructions are edited, a warning takes its place until they've read it. That holds even if the setting has since been confirmed, what overtook the step has been put back, or the tab was hidden. The warning gives the system that the step did, and the present instructions and proper value.
21. "Confirm all" confirms every step that it counted when it was pressed, or none, even if the server stops partway. It never counts a step that's overtaken or new until the person has acknowledged that, and touches no setting outside its list and its system. If one of its steps would be refused by itself, or has since been moved to another system, it's refused.
22. Each of those settings is confirmed just as it would be by itself, and can be withdrawn by itself. Their entries are in the list's order, with the same person and time.

### What's typed
23. Tidying a value never changes how much a number is.
24. No setting is added, renamed or moved so that it has the name of another in its system, even a retired one. No incident is opened, reopened or renamed with the title of one that's open. Names, systems and titles are compared without regard to case, any run of spaces of any kind counts as one, and invisible characters count as nothing.

## Other rules that a user would notice

### Settings and incidents
- A new setting is taken to be at its normal value. A new normal value doesn't change the real setting, so it's listed to be restored, unless an open incident needs it.
- Values are compared as text, and case matters. If a setting has a unit, "5", "5.0" and "5s" are all saved as "5 s".
- A plain number always gets the unit, but a unit that begins with a digit, a point or a comma is only recognized after a space. With "1/min", "121" is saved as "121 1/min", and "121/min" as it was typed.
- A name or a value with nothing visible is refused, and that goes for a person's name too. Any other keeps the spaces and invisible characters that are inside it. Two people may share a name.
- A setting can be retired while an incident holds it, and can still be released or handed over.
- Ending or reopening an incident is refused if someone has ended or reopened it, or done anything to its changes, since it was shown.
- An incident can end before its settings are restored. Its screen shows them as they stand now, and not as they stood when it ended.
- Before a release, the person is told which value to restore and for whom, or who still needs it as it is, or that there's nothing to do.
- Every incident that has ever held a change lists and counts it, with the incidents that it has passed through.
- Each list of settings, changes or log entries shows the system, except on that setting's own screen.
- The overview's timeline covers at most a week. It has the incidents that are open, ended in that week, or still have leftovers. An incident's hatching starts when it let go of its oldest leftover, even if it's still open.

### Working through a list
- A step is ticked if someone else confirms it unchanged, or logs a change at its value. It still becomes a warning if it's then overtaken or edited, or its setting is due again. A handover doesn't overtake a step, and only changes which incident it names.
- An edit stops a "Confirm all" that's asking, and the person is told why. If it hasn't reached their screen yet, it stops no confirmation, and they get the warning in place of their tick.
- When a confirmation is withdrawn, the tick on its author's screen says so, and anyone else who had that step gets the warning. The setting is listed afresh, and still shows the confirmed value as "Set to". A confirmation from before the app could withdraw them can't be withdrawn.
- A step that joins an engineer's list after the screen was loaded is marked as new, unless it appears because they end an incident on that screen, as another incident's leftover may. Viewers get no marks.
- One press acknowledges all the new steps that a list shows, and their own Confirm buttons don't need that. "Got it" doesn't acknowledge a step that's also new, since its warning doesn't say that it is.
- A list has a "Confirm all" button, which asks once, for each system that has two or more steps to count, including retired settings and those in doubt. Systems that are the same by rule 24 share one, spelled as in their first step, even if that's ticked.

### The log
- It shows the present name of each person, setting and incident.
- A save that changes several of a setting's name, system and retirement has an entry for each. Edits to notes and instructions aren't logged, and nor is a save that changes nothing, or an invitation that renames nobody.
- The entry for a release, an undoing or a handover shows the newest value that it applied to. In the download, a handover's incident reads "#1 Storm to #3 Repairs".
