# Reviews

## 2027-01-09, at c71e7af

Tried: the built server against a plain model of the brief, for 4,000 random requests of every kind that moves a value; three people pressing "Confirm all" at once; strangers and viewers; a kill and a restart; and a log of 54,000 entries. On the page, in Chromium and in scenes: lost, late and repeated requests, hidden and offline tabs, a reload in the middle of a form, odd names and units, and lists of up to 2,000 steps. The server's proper values and permissions were right throughout.

### Bugs, worst first

**1. "Confirm all" confirms a setting whose proper value has changed since the screen was loaded, with no warning.**
- Input: Deadband, Refresh, Timeout and Horn (normally On) are in SCADA. Storm has changed the first three, and ended. Fire is open, and has Horn at Off. Bo opens the overview, which has three steps and "Confirm all 3 in SCADA", and goes to set those. Meanwhile Ann confirms Deadband, and ends Fire. Bo comes back, presses the button and accepts.
- Right answer: Horn isn't confirmed until Bo has been told of it. Its proper value went from Off to On after his screen was loaded, and SPEC.md refuses that. NOTES.md says that the button "never confirms a value that they haven't seen".
- What it did: Horn's step was added to the end of the list, with nothing to mark it as new. The button still read "Confirm all 3 in SCADA", and the question named no setting. Horn was recorded as restored to On, and was no longer listed, though nobody had touched it. Without Ann's confirmation, the count would at least have changed.

**2. A number loses digits if its setting's unit begins with one.**
- Input: add Poll rate, with the unit "1/min" and the normal value 6. Log a change to "121/min". Or, with the unit "10 ms", log "110 ms".
- Right answer: 121 a minute, or the text as it was typed, or a refusal. Tidying should never change how much a number is.
- What it did: it said that the change was logged, and saved "12 1/min" as the recorded and the proper value. The other was saved as "1 10 ms". Those are the values that someone would later be told to restore.

**3. Someone else's "Confirm all" of a long list stalls every other engineer's page that shows it.**
- Input: Storm changes N settings in Meters and one in SCADA, and ends. Bo has the overview open in Chromium. Ann confirms all N in Meters. Once they're ticked on his screen, Bo confirms the one in SCADA.
- Right answer: a second or two. The server took 40 ms for 2,000, the page of whoever presses took 0.7 s for 1,000, and README.md speaks of 6,000.
- What it did is below. The page recovers when it's reloaded.

| N | Until Bo's steps were ticked | His next Confirm |
|-|-|-|
| 300 | 4 s | 0.2 s |
| 1,000, in two runs | 15 s and 42 s | 26 s and 9 s |
| 2,000 | 179 s | 142 s |

**4. A tick can outlast the withdrawal of its confirmation.**
- Input: on the overview, Bo confirms Refresh at 10 s, and switches to another tab. The supervisor withdraws that confirmation, and Ann logs Refresh at 2 for Fire. Bo switches back.
- Right answer: "Confirmation of 10 s withdrawn", as it says if Ann logs nothing. NOTES.md says that the tick on its author's screen says so.
- What it did: the step still had its tick, and "Set to 10 s". The saved record was right.

**5. An incident's own leftover can be listed as another's.**
- Input: Storm has left Refresh and Timeout. Bo has the screen of Repairs open, which has ended. Ann reopens Repairs, logs Refresh at 3 against it, and ends it. Bo presses "Got it" for Refresh.
- Right answer: Refresh is only under "To restore", since it's now this incident's.
- What it did: it was there, and under "Leftovers from other incidents" too, as "Left over from Repairs". That list's "Confirm all 2 in SCADA" counted it.

### For the owner to decide

**Should the server refuse a confirmation if the setting's name, system or instructions have been edited since it was shown?** README.md says that the page only catches an edit that has reached it. With Bo's tab offline, the supervisor renamed Refresh and corrected its instructions. Bo accepted "Confirm all", and his connection came back. It was saved, and his step was ticked under the old name, with no warning then or later. A single Confirm does the same, even after a move to another system. So someone who was sent to the wrong console isn't told, and the real setting is no longer listed.
