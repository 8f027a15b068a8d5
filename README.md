# Put It Back

During a storm, the engineers who support a utility's control room change software settings for a while, such as how often the displays refresh. Afterward, someone has to put them back. That's easy to get wrong when several incidents have changed the same setting, since undoing one change can take away what another incident still needs.

Put It Back is a web app that keeps a log of those changes, and works out each setting's *proper value*. That's its newest change from an incident that's still open, or its normal value if there is none. When an incident ends, the app lists what to restore, what to leave alone, and which *leftovers* have outlived their incidents. It only keeps the record: people make each change in the real system, and then log or confirm it here.

## Try it
You need Stet, and Node 22.15 or later. Start an empty server from this folder:

    ADMIN_EMAIL=you@example.com ADMIN_PASSWORD=change-this-password stet run

Once it prints `ready 8080`, open http://127.0.0.1:8080 and sign in with that address and password. You're the first supervisor, so you can do all that an engineer can too.

1. Go to **Settings**, and press **Add a setting**. Enter the name `Refresh`, the system `SCADA`, the normal value `10` and the unit `s`, and press **Add**.
2. Go to **Overview**, and press **Open an incident**. Enter the title `Storm`, and press **Open it**.
3. Press **Log a change**. Choose the setting `Refresh (SCADA)`, say that you set it to `5`, and press **Log it**.
4. Repeat steps 2 and 3 for an incident called `Fire`, which sets it to `2`. Both incidents have now changed Refresh.
5. On Fire's screen, press **End incident** and then **End it**. Under "To restore", a *step* tells you to take Refresh from 2 s to 5 s. It doesn't go back to 10 s, because Storm is still open. This is when you would change the real setting. Press **Confirm**.
6. Go to **Overview**, choose **Storm**, and end that too. Its step takes Refresh from 5 s to its normal 10 s. Press **Confirm**.

The overview now says "Every setting is at its proper value", and **Log** shows who did what. Press Ctrl-C to stop the server. It saves in the folder data/, so delete that to start afresh.

## Using it with a team
Supervisors list the settings, keep their normal values, and invite everyone else under **People**. They can also demote or disable each other. Engineers open incidents, log changes and confirm steps, and viewers can only look. `stet run` prints each invitation instead of mailing it.

An incident that's still open can *release* one setting, or hand it to another incident. A change or a confirmation that was a mistake can be *withdrawn*. If someone else's work overtakes a step while you're at the console, a warning takes its place. "Confirm all" confirms one system's steps in a list with one press. [NOTES.md](NOTES.md) has the exact rules.

A setting's unit, or its lack of one, is fixed when it's added, since converting its values would be a guess. To get another, rename and retire the setting, and add a new one. Only replace a setting while it's at normal and no open incident holds it, since the app takes the two for different settings, and won't see their changes overlap. Values that were saved before an earlier release changed a unit stay as they are.

Settings' names, systems and incidents' titles are compared without regard to case, extra spaces or invisible characters. Letters that only look alike, such as a Latin and a Cyrillic A, or l and 1, stay different, so a setting can still be listed twice in that way. If an earlier release let a setting or an open incident in twice, both go on working and can be edited, and a supervisor can rename and retire the extra setting.

## Known limits
These six bugs haven't been fixed.
- When someone confirms a very long list at once, other engineers' pages that show it stall. That lasts a second or more for 300 steps, and minutes for 2,000. Reloading the page ends it.
- If your confirmation is withdrawn and a change is then logged to its setting, all while your tab is hidden, the step keeps its tick. The saved record is right.
- If an incident is reopened, changes another's leftover and ends again, a screen of it that stayed open lists that setting twice. One of the two is under "Leftovers from other incidents", and that list's "Confirm all" counts it.
- A run of spaces inside a value is shown as one, so a step can show a value that isn't quite the one that gets confirmed.
- The change form can describe the wrong setting, and give the wrong unit, if a setting is renamed and another takes its name while the form is open. If you type a setting's name in another case instead of choosing it, the form gives neither its unit nor the warning that you'll override another incident.
- A step can say "Its release was undone" when the real reason is that an incident was reopened. Its value is right.

The app also slows as its records grow, since each save goes over every setting's history. With 300 settings and 15,000 changes, a save or a screen took up to about 30 ms, and confirming them all took 50 ms. Confirming 6,000 with the longest values took 130 ms, and is near the server's limit of 2 MB for a request. An open incident's screen took 1 to 2 s once it had made 4,000 changes to one setting, and slows with the square of that number.

## What's proved
Stet's prover has shown that the server does the following for every input. None of it is proved of the page. A setting's *recorded value* is what someone last said that they had set it to.

**It works out the right value.** A setting's proper value is its newest change from an open incident, leaving out any that were withdrawn or released, or else its normal value. A setting is only ever recorded as set to its proper value, and ending an incident never gives up a value that comes from another. Releasing a setting gives it the value that ending its incident would have, and a handover changes no value.

**It forgets nothing that has to be put back.** The overview is sent every setting that isn't recorded as at its proper value, or whose recorded value was withdrawn, and no others to restore. An incident's screen is sent each setting that it has changed or been handed, rightly marked as to restore, to leave or at normal, along with every other leftover. An open incident's preview has just the proper values that ending it would give. Each leftover is put down to the incident that last needed it, and dated from when that let it go.

**It refuses a screen that's out of date.** An engineer's confirmation is accepted exactly when there's something to put back, and the step that it sends is up to date. A step is out of date once its setting's proper or recorded value has changed, even if that has changed back. "Confirm all" is accepted exactly when each of its steps would be, comes once and is in the system that it names. It then confirms just those, with one log entry each. Ending or reopening an incident is refused if its status or its changes have been touched since it was shown. So is a release or a handover whose changes aren't the ones that were shown. The count that tells a screen to warn of a step goes up just when its setting's proper value, name, system or instructions change, or it has to be put back again.

**It accepts what it should.** The proofs also say exactly when each of these is accepted, and what it then does: logging a change, withdrawing a change or a confirmation, a release, its undoing, a handover, opening, ending or reopening an incident, and saving a normal value. That last one is refused if the saved value isn't the one that its form began with.

**No call can break these rules,** even one that's added later:
- Only a supervisor adds or edits a setting or its normal value, or renames a person. A viewer changes no setting, incident, change or log entry. A change or a confirmation is only withdrawn by its author or a supervisor.
- A change is logged against an open incident, in its author's name. It's never removed, and keeps its value, author, time and place in the order.
- The log has every new value, all that's done to a change, each withdrawn confirmation, and each opening, ending, reopening, rename, move and retirement. Each entry has who did it and when. None is of something that wasn't done, and none is ever edited or removed.
- No setting's unit changes, and no setting takes the name of another in its system. No open incident takes the title of another that's open.

### Where the proofs stop
- They take Stet's store and its sign-in on trust, and don't show that a call never panics.
- The server can't tell what a person has read. It accepts any step that's up to date, even if the setting's name, system or instructions have been edited, though "Confirm all" does check the system.
- The checks for an out-of-date screen are proved of today's calls, so a new call could leave its own out.
- Except in a "Confirm all", they don't rule out the same entry being written twice.

Two things are checked as the server runs. Each save checks that nobody but a supervisor adds a name for someone else. A new version of the server checks that the saved rows agree with each other, as the proofs assume, and won't start if they don't.

## What's only tested
Everything on the page is only tested. That includes the warnings, the marks on new steps, the buttons that are offered, and that each sends just what was shown. The tests drive the real page against the real server, and one of them follows the example above. Others play random events, and check that no step changes unannounced, and that "Confirm all" only confirms what was read.

On the server, these are only tested:
- how a number with a unit is tidied, and which spaces and characters are ignored in a name
- the order of each list, an incident's counts, the timeline, the lists of changes, the choices in the change form, and reading the log
- whether a step's reason is a reopening or an undone release
- that a valid request to add or edit a setting, or to edit an incident, is accepted, and that a reason reaches the log for a release, an undoing or a handover
- that an incident that has ended can't be renamed with the title of an open one
- that settings and incidents which an earlier release saved twice go on working
- signing in, accounts, that only members can read anything, and that only supervisors see email addresses
- races, lost replies, crashes and restarts, including that a crash saves all of a "Confirm all" or none of it.

Those last ones run in simulation. Random shifts, and a confirmation that races two other calls, are also compared with plain models of the brief.

## Working on it
The server is in src/, and the page is in site/src/. Start with src/state.stet, src/proper.stet and src/rules.stet, and read [AGENTS.md](AGENTS.md) before you change anything. `stet prove` checks the proofs, and `stet test` runs the tests. `stet test --scripts` also tries the built server, and needs Python 3. `stet run --watch` follows your edits, and serves the app on port 8081.

## Stet's parts
The page uses the starter's look, data_table, dialog, toasts, menus, combobox, relative_time, icons and avatar. It leaves out tabs, since what to restore and what to leave should be seen together, and shortcuts, since a stray key mustn't confirm anything. The checklist isn't a data_table, because its rows mustn't be sorted or paged from under someone who is working through them. There's no part for charts, so the timeline is drawn by hand.

## Putting it online
Stet's pages are experimental, and `stet doc KNOWN.pages` lists their known bugs.

For a hosting service, run `stet release --verify --target x86_64-linux-gnu` and then `stet deploy docker`, which adds a Dockerfile and out/backup. Ship everything in out/, and give it these settings. `stet doc DEPLOY BACKUPS` has the rest.
- HOST=0.0.0.0 serves other machines, and PORT is 8080 by default. HOSTS lists the names that people call it by, separated by commas, such as notes.example.com or a router's nas.lan or nas.fritz.box. The server refuses any other, apart from an address or a local name such as localhost.
- STET_BEHIND_PROXY=https says that a proxy in front of it handles TLS. With no proxy, as on a local network, set it to `none`. Passwords and cookies then travel unencrypted.
- DATA is the folder that it saves in, which has to be on a disk that lasts. After the first start, set DATA_THERE=1, so that it won't start empty if that disk is missing. Back it up with `out/backup --from FOLDER --to NEW_FOLDER`, and never with cp.
- ADMIN_EMAIL and ADMIN_PASSWORD add the first supervisor. Use an address that's yours, since its mail can reset the password. If no supervisor can sign in, a new address adds another.
- SMTP is the mail relay's HOST:PORT, and SMTP_LOGIN is user:password@HOST if it needs a login. MAIL_FROM is the sender's address, and SITE_URL is where a mail's links lead.

A release of this app from before new steps were marked won't start on data that this one has added to, so take a backup before you upgrade from one.
