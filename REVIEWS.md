# Reviews

## 2027-01-09, at c71e7af

Tried: the built server against a plain model of the brief, for 4,000 random requests of every kind that moves a value; three people pressing "Confirm all" at once; strangers and viewers; a kill and a restart; and a log of 54,000 entries. On the page, in Chromium and in scenes: lost, late and repeated requests, hidden and offline tabs, a reload in the middle of a form, odd names and units, and lists of up to 2,000 steps. The server's proper values and permissions were right throughout.

### Bugs, worst first

**1. "Confirm all" confirms a setting whose proper value has changed since the screen was loaded, with no warning.**
- Input: Deadband, Refresh, Timeout and Horn (normally On) are in SCADA. Storm has changed the first three, and ended. Fire is open, and has Horn at Off. Bo opens the overview, which has three steps and "Confirm all 3 in SCADA", and goes to set those. Meanwhile Ann confirms Deadband, and ends Fire. Bo comes back, presses the button and accepts.
- Right answer: Horn isn't confirmed until Bo has been told of it. Its proper value went from Off to On after his screen was loaded, and SPEC.md refuses that. NOTES.md says that the button "never confirms a value that they haven't seen".
- What it did: Horn's step was added to the end of the list, with nothing to mark it as new. The button still read "Confirm all 3 in SCADA", and the question named no setting. Horn was recorded as restored to On, and was no longer listed, though nobody had touched it. Without Ann's confirmation, the count would at least have changed.

**2. A number loses digits if its setting's unit begins with one.**
- Input: add Poll rate, with the unit "1/min" and the normal value 6. Log a change to "121/min". Or, with the unit "10 ms", log "110 ms".
- Right answer: 121 a minute, or the text as it was typed, or a refusal. Tidying should never change how much a number is.
- What it did: it said that the change was logged, and saved "12 1/min" as the recorded and the proper value. The other was saved as "1 10 ms". Those are the values that someone would later be told to restore.

**3. Someone else's "Confirm all" of a long list stalls every other engineer's page that shows it.**
- Input: Storm changes N settings in Meters and one in SCADA, and ends. Bo has the overview open in Chromium. Ann confirms all N in Meters. Once they're ticked on his screen, Bo confirms the one in SCADA.
- Right answer: a second or two. The server took 40 ms for 2,000, the page of whoever presses took 0.7 s for 1,000, and README.md speaks of 6,000.
- What it did is below. The page recovers when it's reloaded.

| N | Until Bo's steps were ticked | His next Confirm |
|-|-|-|
| 300 | 4 s | 0.2 s |
| 1,000, in two runs | 15 s and 42 s | 26 s and 9 s |
| 2,000 | 179 s | 142 s |

**4. A tick can outlast the withdrawal of its confirmation.**
- Input: on the overview, Bo confirms Refresh at 10 s, and switches to another tab. The supervisor withdraws that confirmation, and Ann logs Refresh at 2 for Fire. Bo switches back.
- Right answer: "Confirmation of 10 s withdrawn", as it says if Ann logs nothing. NOTES.md says that the tick on its author's screen says so.
- What it did: the step still had its tick, and "Set to 10 s". The saved record was right.

**5. An incident's own leftover can be listed as another's.**
- Input: Storm has left Refresh and Timeout. Bo has the screen of Repairs open, which has ended. Ann reopens Repairs, logs Refresh at 3 against it, and ends it. Bo presses "Got it" for Refresh.
- Right answer: Refresh is only under "To restore", since it's now this incident's.
- What it did: it was there, and under "Leftovers from other incidents" too, as "Left over from Repairs". That list's "Confirm all 2 in SCADA" counted it.

### For the owner to decide

**Should the server refuse a confirmation if the setting's name, system or instructions have been edited since it was shown?** README.md says that the page only catches an edit that has reached it. With Bo's tab offline, the supervisor renamed Refresh and corrected its instructions. Bo accepted "Confirm all", and his connection came back. It was saved, and his step was ticked under the old name, with no warning then or later. A single Confirm does the same, even after a move to another system. So someone who was sent to the wrong console isn't told, and the real setting is no longer listed.

## 2027-01-09, second review, at 9ab6e1c

Tried what the first review didn't, with the built server and Chromium. The code is unchanged since then, so its five bugs stand.
- Accounts: repeated, withdrawn and disabled invitations, odd addresses, a mail outage with a restart, and restarts with a disabled or a new ADMIN_EMAIL.
- Saved data: upgrades from two earlier releases with random data, going back to them, a file cut short, a linked or missing folder, and two servers on one folder.
- The page: forms and questions while someone else edits the same thing, Back, a session that ends, a new role, settings with alike names, the log's search, paging and download, and an incident with 2,000 changes.

Accounts and saved data held, and all the bugs are in what the page shows or lets in. `stet deploy docker` and out/backup weren't tried, since this machine lacks the tools that they need.

### Bugs, worst first

**1. A warning that hasn't been read turns into a tick if someone else confirms the setting.**
- Input: Storm has left Refresh at 5 s, listed in SCADA at "Console 1". Bo reads that step on the overview, and goes there. The supervisor corrects it to EMS and "Console 9". Ann sets it there, and confirms it. Bo comes back.
- Right answer: the warning, "Check that you went to the right place". NOTES.md says that it takes the step's place "until they've read it".
- What it did: the warning appeared while he was away, and went when Ann confirmed. He finds a tick, "Refresh SCADA, Set to 10 s", so he never learns that he changed the wrong thing. A warning about a value goes the same way: "set it to 2 s" became a tick for 10 s once that incident had ended and Ann had confirmed.

**2. A warning doesn't say which system its setting is in.**
- Input: SCADA and EMS each have a Refresh, which NOTES.md allows. Storm has left both at 5 s, and Bo has the overview open. Fire then sets SCADA's to 2 and EMS's to 60.
- Right answer: each warning names its system, as its step did, since it tells him to go and set a value.
- What it did: the steps were replaced by two warnings that both begin "Refresh has changed". One says "set it to 60 s", and the other "set it to 2 s". Neither has a system, instructions or a link. Fire's card and the log's screen also show just "Refresh" for both.

**3. An extra space lets a setting be listed twice, which hides an overlap.**
- Input: EMS has "Display refresh". The supervisor adds `Display  refresh`, with two spaces. Storm logs 5 to the first, Fire logs 2 to the second, and Storm ends.
- Right answer: the second is refused, or at least looks different. NOTES.md says that a system can't have two settings with the same name.
- What it did: it was added, and the two read alike in the list of settings and in the change form. Storm's screen said to restore 10 s, though Fire needs 2 s. A no-break space or a trailing zero-width one, as from pasting, is let in too. So are two open incidents, "Ice storm" and `Ice  storm`.

**4. A step can show a value that isn't the one that gets confirmed.**
- Input: Alarm prefix is normally `P1  ALM`, with two spaces. Storm sets it to "STORM", and ends.
- Right answer: the step shows both spaces, since values are compared as text.
- What it did: the step and the setting's screen showed "P1 ALM", with one. Confirming recorded the value with two. If a change differs only in its spaces, the step reads "dd MMM" to "dd MMM".

**5. The change form can describe another setting than the one that it logs to.**
- Input: Ann opens "Log a change". The supervisor renames Timeout (30 s) as "Old timeout", and adds a new Timeout in ms (500 ms). Ann is offered "Timeout (SCADA)" twice, picks the second, and enters 7.
- Right answer: she's told that it's at 500 ms, and that a plain number is in ms.
- What it did: it said "It's at 30 s" and "A plain number is taken to be in s", and then saved 7 ms. If the old one is retired too, it gives no unit at all. It also accepts "refresh (scada)" typed in lower case, but then gives neither the unit nor the warning that another incident will be overridden.

**6. A step can give the wrong reason.**
- Input: Storm sets Refresh to 5, releases it, undoes that, and ends. It's confirmed at 10 s. Fire logs 10 to it, and ends. Storm is reopened.
- Right answer: "An incident that needs it was reopened".
- What it did: it said "Its release was undone". The value was right.

### For the owner to decide

**Should a setting be retired with no warning while an open incident holds it?** README.md and the form give that as the way to get a new unit. Storm had Refresh at 5 s, and the supervisor renamed and retired it, and added Refresh in ms. That was shown as normal, though it was really at 5 s. Fire then logged 2000 ms, and Storm ended. Bo was told to set "Refresh (old)" to 10 s, and could confirm that. It's the same real setting, so he undoes what Fire needs, while the app goes on showing 2000 ms.

**Should two people be allowed the same name?** A second "Ann" can be invited, and each account that ADMIN_EMAIL adds is called "Supervisor". The log and its download give only the name, so they can't show which of them did something.
