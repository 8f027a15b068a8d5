# Put It Back

A log of the settings that a control room's engineers change temporarily during emergencies. When an incident ends, it lists what to restore, what to leave because another incident still needs it, and which leftovers have outlived their incidents. An incident that's still open can release one setting, or hand it to another incident. All of one system's steps in a list can be confirmed with one press. It only keeps the record: people make each change in the real system, and then log or confirm it here.

    ADMIN_EMAIL=you@example.com ADMIN_PASSWORD=… stet run --watch    # then open http://127.0.0.1:8081
    stet prove && stet test

That account is the first supervisor, who lists the settings and invites everyone else. `stet run` prints each invitation instead of mailing it. Supervisors can demote or disable each other. Those commands need Node 22.15 or later, and `stet test --scripts` needs Python 3 too.

A setting's unit, or its lack of one, is fixed when it's added, since converting its values would be a guess. To get another, rename and retire the setting, and add a new one. Only replace a setting while it's at normal and no open incident holds it, since the app takes the two for different settings, and won't see their changes overlap. Values that were saved before an earlier release changed a unit stay as they are.

Settings' names, systems and incidents' titles are compared without regard to case, extra spaces or invisible characters. Letters that only look alike, such as a Latin and a Cyrillic A, or l and 1, stay different, so a setting can still be listed twice in that way. If an earlier release let one in twice, both go on working, and a supervisor can rename and retire one.

[NOTES.md](NOTES.md) has the rules and the open questions. To read the code, start with src/state.stet, src/proper.stet and src/rules.stet. The page is in site/src/.

## What's proved
These are proved of the server, and not of the page. A setting's *recorded value* is what someone last said that they had set it to. A *step* tells someone to put one setting back. A *revision* is a count that a screen sends back, to show that it's up to date. An *edition* is a count that tells a screen to warn of a step.

**Values**
- A setting's proper value is its newest change that *counts*, or else its normal value. A change counts while its incident is open, unless it's withdrawn or released.
- A setting is *in doubt* if the change that it was set for, or its confirmation, has since been withdrawn. It's *due* if it's in doubt, or isn't recorded as at its proper value.
- A *leftover* is a setting that's due, and whose value was last needed by an incident that has ended or released it. It's put down to that incident, and its age counts from the release, or else from the incident's end. If it was set for a withdrawn change, it's only a leftover once that change's incident ends.
- An incident is only blamed for a value that one of its changes asked for. The exception is a withdrawn confirmation, which leaves the confirmed value on record.

**What the screens are sent**
- The overview lists every setting that's due, and every one that an open incident needs. Neither list has any others, or has one twice.
- An incident's plan has each setting that it changed or was handed, once, even if it has since handed that on. Each is rightly marked as to restore, to leave or at normal. The plan also lists every leftover among the other settings, and nothing else.
- An open incident's preview is the plan that it would have if it ended now. Ending it then gives just those proper values.
- In those lists, the list of settings and a setting's own screen, these are true of each setting: its name, system and instructions, its normal, recorded and proper values, who needs it, why it's due, its step and its edition. Whether the reason is a reopening or an undone release is only tested.

**Requests,** where a supervisor counts as an engineer too
- An engineer's confirmation is accepted exactly when the step that's sent has the setting's latest revision and proper value, and the setting is due. The setting is then no longer due. The revision goes up whenever the proper or the recorded value changes.
- Their "Confirm all" is accepted exactly when each of its steps would be by itself, no setting comes twice, and all are in the system that it names. Each setting is then recorded at its step's value, with a confirmation of its own, and isn't due. The log gets one entry for each, in the order that they were sent, with the same person and time. No other setting or entry is touched.
- An engineer's change is accepted exactly when its incident is open, its setting is listed and not retired, and its tidied value is valid. That value is then the recorded and the proper one, and no other setting's is affected.
- Withdrawing a confirmation is accepted exactly when it's the setting's latest, it hasn't been withdrawn, no change has been logged to the setting since, and it's from the engineer who made it or a supervisor. The setting is then due, and no setting's proper or recorded value has changed.
- Withdrawing a change is accepted exactly when it still counts, and it's from the engineer who logged it or a supervisor. That change then stops counting, and no other does.
- An engineer's release is accepted exactly when it names just the incident's changes to the setting that count, and there are some. Those stop counting, and no others do. The setting gets the proper value that ending the incident would have given it, and every other keeps its own.
- Their handover is accepted on the same terms, if it's to another incident that's open. That then holds those changes, and no other change has moved. No setting's proper value has changed, or whether it's due.
- They can undo a release exactly when its incident is open and it hasn't been undone. Its changes then count again, and no others start or stop counting.
- No release, handover or undoing changes any setting's recorded value, or whether it's in doubt.
- An engineer can open an incident exactly when its title is valid and no open one has it.
- They can end an open incident exactly when they've seen its latest revision. That never changes a proper value that comes from another incident.
- They can reopen an ended one exactly when they've seen its latest revision, and no open one has its title.
- A supervisor's new normal value is saved exactly when the setting is listed, the value is valid, and the saved one is the same as when their form began. It may have been changed and changed back meanwhile.

**Whichever call is made,** including any that's added later:
- Only a supervisor adds or edits a setting or its normal value, or changes a person's name. A viewer changes no setting, incident, change or log entry.
- A setting is only ever recorded as set to its proper value.
- No setting's unit ever changes.
- No setting is added, renamed or moved so that it has the name of another in its system.
- A setting's edition goes up whenever its proper value, name, system or instructions change, or it becomes due. It never changes otherwise, so confirming a step leaves it alone.
- A setting that was set for a withdrawn change, or whose confirmation was withdrawn, stays due until someone confirms it or logs a change to it.
- A confirmation is only withdrawn by its author or a supervisor, and its setting is then put down to the same incident, if any, as before it.
- A change is logged against an open incident, in its author's name. It's never removed, and keeps its value, author, time and place in the order. While it counts, it can be released, handed to another open incident, or withdrawn by its author or a supervisor. While it's released and its incident is open, that can be undone. Nothing else is ever done to it.
- A change is held by one incident, and keeps a list of those that held it before, starting with the one that it was logged against.
- No incident is opened, reopened or renamed with the title of another that's open. For renaming, that's only proved of an incident that's open itself.
- Every new normal or recorded value is in the log. So is each opening, ending or reopening of an incident, each change that's logged or withdrawn, each release, undoing and handover, and each confirmation that's withdrawn. A handover's entry names both incidents. No entry is of something that wasn't done, and none is ever edited or removed.
- So is each edit to a person's name, to an incident's title, or to a setting's name or system, with the old and new wording, and each time that a setting is retired or brought back.
- A restoration, and its withdrawal, is logged under the incident whose value it cleared away, or under none if there isn't one.
- Each entry has the time when it was saved, and the name of whoever did it.
- An incident's revision goes up whenever it ends or reopens, one of its changes is logged, withdrawn or released, a release is undone, or it gives or receives a handover.

### Where the proofs stop
- They take Stet's store on trust, and the user and role that its sign-in gives a call. They end at what a query returns, so they don't cover the page.
- The server can't tell what a person has read. It accepts any step that's up to date, including one that the page added to its list after the screen was loaded. Editing a setting's name, system or instructions doesn't put its step out of date, though "Confirm all" does check the system.
- The check that a confirmation is up to date is proved of the two calls that confirm, and likewise for a release and a handover. The rules for every call wouldn't stop a new one from leaving it out.
- That a refusal or a crash saves no part of a "Confirm all" rests on the store, since it's one save. That's tested by killing the server in simulation.
- They're about calls that return, and don't show that a call never panics.
- "Its tidied value" is whatever src/values.stet makes of what was typed. If the setting has no unit, that's proved to be just trimmed. How a number with a unit is tidied, and that this never changes how much it is, is only tested.
- Two names are "the same" if src/spelling.stet gives them the same key, and a "valid" name or value has something that it takes to be visible. Which spaces and characters it ignores is only tested.
- Except in a "Confirm all", they don't rule out the same entry being written twice.

## What's checked at run time
- Each save checks that nobody but a supervisor adds a name for someone else.
- The proofs about values rest on facts about the saved rows, which are in src/consistency.stet. Every save is proved to keep them. Rows that another release saved are checked when this one starts, and it won't start if they're wrong.

## What's only tested
- Everything on the page, including that Confirm sends the step that was shown, that Withdraw sends the confirmation behind that tick, and the warning when a step is overtaken. Random runs of events check, on each screen, in view or hidden, that a step is a warning just if it was ever overtaken or edited.
- That warnings and lists show each setting's system.
- Which steps are marked as new, and acknowledging them. Random runs check that "Confirm all" only confirms steps that have stayed as they were since the screen was loaded.
- Which "Confirm all" buttons a list offers, and that each sends just that list's steps, in order, without those that are ticked, overtaken or new. So is its refusal if a setting is renamed, or its instructions are edited, while it's asking. The page does that, so it only catches an edit that has reached it, and warns of any other afterwards.
- The order of each list, an incident's counts, the timeline, the lists of changes and their badges, the choices in the change form, who is offered a withdrawal, and reading the log.
- Which releases, handovers and undoings a screen offers, what the person is told will follow a release, and that the reason reaches the log.
- That a valid request to add or edit a setting, or to edit an incident, is accepted, and that one for a new unit is refused with its reason.
- That settings and incidents which were saved twice go on working, on data that an earlier release wrote.
- Signing in, accounts, and that only members can read anything. Every member reads the same records, so no table is private.
- That email addresses are only for supervisors. Two tests change one and look for any difference in what others are sent, and package.stet limits which modules can look one up.
- Races, lost replies, crashes and restarts, in simulation. Random shifts, and a confirmation that races two other calls, are compared with plain models of the brief.

Each save goes over every setting's history. With 300 settings and 15,000 changes, a save or a screen took up to about 30 ms, and confirming them all took 50 ms. Confirming 6,000 with the longest values took 130 ms, and is near the server's limit of 2 MB for a request. An open incident's screen slows with the square of its changes to any one setting: 4,000 took 1 to 2 s, though releasing them or handing them over took 30 ms.

## Stet's parts
The page uses the starter's look, data_table, dialog, toasts, menus, combobox, relative_time, icons and avatar. It leaves out tabs, since what to restore and what to leave should be seen together, and shortcuts, since a stray key mustn't confirm anything. The checklist isn't a data_table, because its rows mustn't be sorted or paged from under someone who is working through them. There's no part for charts, so the timeline is drawn by hand.

## Putting it online
Stet's pages are experimental, and `stet doc KNOWN.pages` lists their known bugs.

For a hosting service, run `stet release --verify --target x86_64-linux-gnu` and then `stet deploy docker`, which adds a Dockerfile and out/backup. Ship everything in out/, and give it these settings. `stet doc DEPLOY BACKUPS` has the rest.
- HOST=0.0.0.0 serves other machines, and PORT is 8080 by default. HOSTS lists the names that people call it by, separated by commas, such as notes.example.com or a router's nas.lan or nas.fritz.box. The server refuses any other, apart from an address or a local name such as localhost.
- STET_BEHIND_PROXY=https says that a proxy in front of it handles TLS. With no proxy, as on a local network, set it to `none`. Passwords and cookies then travel unencrypted.
- DATA is the folder that it saves in, which has to be on a disk that lasts. After the first start, set DATA_THERE=1, so that it won't start empty if that disk is missing. Back it up with `out/backup --from FOLDER --to NEW_FOLDER`, and never with cp.
- ADMIN_EMAIL and ADMIN_PASSWORD add the first supervisor. Use an address that's yours, since its mail can reset the password. If no supervisor can sign in, a new address adds another.
- SMTP is the mail relay's HOST:PORT, and SMTP_LOGIN is user:password@HOST if it needs a login. MAIL_FROM is the sender's address, and SITE_URL is where a mail's links lead.

A release of this app from before new steps were marked won't start on data that this one has added to, so take a backup before you upgrade from one.
