# Put It Back

A log of the settings that a control room's engineers change temporarily during emergencies. When an incident ends, it lists what to restore, what to leave because another incident still needs it, and which leftovers have outlived their incidents. It only keeps the record: people make each change in the real system, and then log or confirm it here.

    ADMIN_EMAIL=you@example.com ADMIN_PASSWORD=… stet run --watch    # then open http://127.0.0.1:8081
    stet prove && stet test

That account is the first supervisor, who lists the settings and invites everyone else. `stet run` prints each invitation instead of mailing it. Supervisors can demote or disable each other. Those commands need Node 22.15 or later, and `stet test --scripts` needs Python 3 too.

[NOTES.md](NOTES.md) has the rules and the open questions. To read the code, start with src/state.stet, src/proper.stet and src/rules.stet. The page is in site/src/.

## What's proved
These are proved of the server, taking Stet's store on trust.

- A setting's proper value is its newest change from a still-open incident, not counting withdrawn ones, or else its normal value.
- An engineer's confirmation is accepted exactly when it has the setting's latest revision and proper value, and the setting isn't at that value yet. The revision goes up whenever the proper or the recorded value changes.
- The list of what to restore has every setting that isn't at its proper value, and no others. Each setting that an incident changed is in its plan, rightly marked as to restore, to leave or at normal.
- Whichever call is made:
  - Only a supervisor adds or edits a setting or its normal value, and a viewer changes no setting, incident, change or log entry.
  - A setting is only ever recorded as set to its proper value.
  - A change is logged against an open incident, in its author's name. It's never removed or edited, except that its author or a supervisor can withdraw it.
  - Every new normal or recorded value is in the log, whose entries are never edited or removed.

## What's only tested
- That each screen's query passes those lists on, and everything on the page, including that Confirm sends the step that was shown, and the warning when a step is overtaken.
- Which incident a leftover is put down to and since when, the preview of ending an incident, and the counts.
- Signing in, accounts, and that only members can read anything. Every member reads the same records, so no table is private, but email addresses are only for supervisors.
- Races, lost replies, crashes and restarts, in simulation. Random shifts are also compared with a plain model of the brief.

Each save goes over every setting's history. With 300 settings and 15,000 changes, a save or a screen took about 20 ms.

## Stet's parts
The page uses the starter's look, data_table, dialog, toasts, menus, combobox, relative_time, icons and avatar. It leaves out tabs, since what to restore and what to leave should be seen together, and shortcuts, since a stray key mustn't confirm anything. The checklist isn't a data_table, because its rows mustn't be sorted or paged from under someone who is working through them. There's no part for charts, so the timeline is drawn by hand.

## Putting it online
Stet's pages are experimental, and `stet doc KNOWN.pages` lists their known bugs.

For a hosting service, run `stet release --verify --target x86_64-linux-gnu` and then `stet deploy docker`, which adds a Dockerfile and out/backup. Ship everything in out/, and give it these settings. `stet doc DEPLOY BACKUPS` has the rest.
- HOST=0.0.0.0 serves other machines, and PORT is 8080 by default. HOSTS lists the names that people call it by, separated by commas, such as notes.example.com or a router's nas.lan or nas.fritz.box. The server refuses any other, apart from an address or a local name such as localhost.
- STET_BEHIND_PROXY=https says that a proxy in front of it handles TLS. With no proxy, as on a local network, set it to `none`. Passwords and cookies then travel unencrypted.
- DATA is the folder that it saves in, which has to be on a disk that lasts. After the first start, set DATA_THERE=1, so that it won't start empty if that disk is missing. Back it up with `out/backup --from FOLDER --to NEW_FOLDER`, and never with cp.
- ADMIN_EMAIL and ADMIN_PASSWORD add the first supervisor. Use an address that's yours, since its mail can reset the password. If no supervisor can sign in, a new address adds another.
- SMTP is the mail relay's HOST:PORT, and SMTP_LOGIN is user:password@HOST if it needs a login. MAIL_FROM is the sender's address, and SITE_URL is where a mail's links lead.
