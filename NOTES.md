# Notes

## Open questions
- **Should renaming a person be in the log too?** It isn't. Only a supervisor can do it, but that person's earlier entries then read differently with no trace.

## Rules that always hold

### Who may do what
| | Viewer | Engineer | Supervisor |
|-|-|-|-|
| See every setting, incident and log entry | yes | yes | yes |
| Open, edit, end and reopen incidents | | yes | yes |
| Log changes and confirm restorations | | yes | yes |
| Withdraw a change or a confirmation | | their own | anyone's |
| Add and edit settings, and their normal values | | | yes |
| Invite and rename people, give roles, disable accounts, see email addresses | | | yes |

Nobody else sees anything. People get an account only by being invited.

### Values
1. A setting's proper value is its newest change from a still-open incident, or its normal value if there is none. Newest means logged last: the server numbers each setting's changes, so there are no ties and nobody's clock matters.
2. Only a supervisor adds a setting, or edits it or its normal value.
3. Confirming a restoration is refused if the proper value has changed since the screen was loaded, even if it has changed back.
4. Nobody is told to undo a change that an open incident still needs: a setting is only ever recorded as set to its proper value.
5. No leftover is forgotten. A setting is listed for as long as it isn't at its proper value, or is in doubt.
6. A setting's unit, or its lack of one, is fixed when it's added. An edit that would change it is refused whole.

### Mistakes
7. A change can be withdrawn while its incident is open. It stays on record, but no longer counts towards the proper value. If the setting's recorded value was that change's, nobody knows what it's really at. It's then *in doubt* until someone confirms it or logs a change, even if that value is the proper one.
8. A withdrawn value is a leftover once its incident ends, if nobody has put the setting back. If it was logged on top of an older leftover, the setting is no longer put down to the older incident.
9. An incident that has ended can be reopened. Its changes then count again, in their original order.
10. A confirmation can be withdrawn once, until a change is logged to its setting or that's confirmed again. No incident need be open. Confirmations from before the app could do this can't be withdrawn.
11. A setting whose confirmation was withdrawn is in doubt, so it stays listed until someone confirms it or logs a change to it. It's put down to the same incident, if any, as before that confirmation.
12. Withdrawing a confirmation changes no proper value, and no earlier log entry.

### The record
13. A change is logged only against an open incident, and in the name of whoever logged it. A setting that isn't listed takes no changes, since it has no normal value to go back to.
14. A logged change is never rewritten or removed. It can only be marked as withdrawn.
15. Every new value of a setting, normal or actual, is in the log, and the log is never rewritten.
16. Opening, ending or reopening an incident, logging a change, and withdrawing a change or a confirmation, is in the log too. Nothing is in it that wasn't done.
17. No setting or incident is renamed without an entry in the log, which has the old and new wording. The same goes for moving a setting to another system. Retiring a setting and bringing it back are logged too.
18. A restoration is logged under the incident whose value it clears away, or under none if there isn't one. So is its withdrawal.
19. Nothing is backdated. Each change, log entry, and incident's start and end has the time when it was saved.

## Other rules that a user would notice
- A new setting is taken to be at its normal value.
- Changing a normal value doesn't change the real setting, so it's listed to be restored, unless an open incident needs it.
- Values are compared as text, and case matters. If a setting has a unit, "5", "5.0" and "5s" are all saved as "5 s".
- A system can't have two settings with the same name, whatever their case.
- Settings and incidents are never deleted. A retired setting takes no new changes, but is still listed if it needs restoring.
- An incident can't be opened, reopened or renamed with the title of one that's open.
- Ending or reopening an incident is refused if someone has ended or reopened it, or logged or withdrawn one of its changes, since it was shown.
- An incident can end before its settings are restored. Its screen shows them as they stand now, and not as they stood when it ended.
- A leftover is put down to the incident that last needed its value, and its age counts from when that ended.
- A setting whose confirmation was withdrawn still shows the confirmed value as "Set to", and is marked as to restore.
- A step on an engineer's screen never changes unannounced, even if they end its incident themselves. If it's overtaken, or its setting's name, system or instructions are edited, a warning takes its place until they've read it.
- When a confirmation is withdrawn, the tick on its author's screen says so, and the setting is listed afresh. Anyone else who had that step gets the warning.
- Only supervisors change people's names, and the log shows the present name of each person, setting and incident.
- A save that changes several of a setting's name, system and retirement has an entry for each. Edits to notes and instructions aren't logged, and nor is a save that changes nothing.
- The overview's timeline covers at most a week. It has the incidents that are open, ended in that week, or still have leftovers.
