# Who Signed Your Hours

A wind tunnel's training log, in which supervised hours count only if the supervisor was qualified on that day.

Trainees hand in their hours on each rig, and the colleague who supervised them signs or returns the entry. Enough counted hours qualify them to supervise from the next day. Each rig's page draws who trained whom, and each entry's page shows which qualifications would be delayed or undone if it were struck. The lab head invites people, adds rigs, names their founding operators, and strikes or reinstates entries. NOTES.md has the rules in full, and the questions that are still open.

## Starting it

    ADMIN_EMAIL=you@example.com ADMIN_PASSWORD=a-long-password stet run --watch

Open http://127.0.0.1:8081 and sign in as that lab head. Under People, rename yourself and invite your colleagues, whose links `stet run` prints in place of mailing them. Then add a rig, and name a founder. The server also starts with no settings, but nobody can sign in until it has been given a lab head. A lab head can make others, and any of them can demote or disable the rest.

    stet prove --thorough             # proves the claims
    stet test --thorough --scripts    # needs Node 22.15 or later, and Python 3

## What's proved

About the counting, for any founders and signed hours in any order (src/qualifying.stet and src/proofs/):
- On every day, the people who are qualified are exactly the founders by then, and those with enough hours from earlier days whose signer was qualified on the day worked.
- Anyone who is qualified and isn't a founder was signed for by someone who was qualified on an earlier day. Nobody is qualified before the first founder.
- Taking out one signed entry never qualifies anyone sooner, and changes nobody's standing on or before its day.

About a rig's log (src/ledger.stet):
- The entries that go into that count are exactly its signed ones that aren't struck. An entry's verdict is that it counts exactly when it's one of those and its signer was qualified that day.
- Comparing two logs, as a preview does, lists everyone whose first day differs, with both days, and nobody else.

Reading a rig's log from the store, turning its dates and hours into numbers, and making the "what if" log for a preview are only tested.

About every mutation, including any that's added later (src/state.stet and src/rules.stet):
- People hand in only their own hours, unsigned. Only the named supervisor signs or returns an entry, and only its trainee withdraws or corrects it. None of that happens to an entry that's signed or struck.
- Only a lab head strikes or reinstates an entry, changes a rig, a founder or the time zone, or renames someone.
- No entry is reworded or deleted, no rig or name is removed, and no line of history or past correction is changed. Every change to an entry adds a line to its history. That the line says the right thing is only tested.

One function alone can look inside that history, and it's proved to answer only the trainee, the supervisor or a lab head of the entry that it's given (src/access.stet). These proofs take Stet's store and sign-in on trust.

## What's checked on every change

Nobody supervises themselves, hands in a day that hasn't come, or has over 24 hours on one day. A rig's required hours are fixed while a signed entry stands on it. A change that would break one of these isn't saved.

## What's only tested

- That a correction does what its preview showed, and is refused if the preview is out of date.
- That no route tells a bystander of an unsigned entry, a remark or an email address.
- Everything on the page: its totals, tables and drawing are read back and compared with answers worked out by hand.
- Races, lost replies, crashes and restarts.
- test/large_lab.py fills the built server with 40 people and 5,000 entries, and compares it with an independent count.

## Finding your way

Start at src/qualifying.stet, which is the rule. No qualification is ever saved: each is worked out from the log when it's asked for, which is why a strike carries through. src/records.stet and src/state.stet have what's saved, src/access.stet says who may see and do what, and src/routes.stet lists the files that the page calls. The page starts at site/src/app.stet.

The page uses Stet's look, data tables, zoomable frame, dialogs, menus, tabs and toasts. It leaves two parts that might have fitted. `tree_view` gives each item one parent, and a trainee can have several teachers, so the drawing is our own. A `combobox` would replace the lists of people, but a lab's are short, and a plain select can group them by who was qualified that day.

## Putting it online
Stet's pages are experimental, and `stet doc KNOWN.pages` lists their known bugs.

For a hosting service, run `stet release --verify --target x86_64-linux-gnu` and then `stet deploy docker`, which adds a Dockerfile and out/backup. Ship everything in out/, and give it these settings. `stet doc DEPLOY BACKUPS` has the rest.
- HOST=0.0.0.0 serves other machines, and PORT is 8080 by default. HOSTS lists the names that people call it by, separated by commas, such as notes.example.com or a router's nas.lan or nas.fritz.box. The server refuses any other, apart from an address or a local name such as localhost.
- STET_BEHIND_PROXY=https says that a proxy in front of it handles TLS. With no proxy, as on a local network, set it to `none`. Passwords and cookies then travel unencrypted.
- DATA is the folder that it saves in, which has to be on a disk that lasts. After the first start, set DATA_THERE=1, so that it won't start empty if that disk is missing. Back it up with `out/backup --from FOLDER --to NEW_FOLDER`, and never with cp.
- ADMIN_EMAIL and ADMIN_PASSWORD add a lab head. Use an address that's yours, since its mail can reset the password. If no lab head can sign in, a new address adds another.
- SMTP is the mail relay's HOST:PORT, and SMTP_LOGIN is user:password@HOST if it needs a login. MAIL_FROM is the sender's address, and SITE_URL is where a mail's links lead.
