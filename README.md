# Who Signed Your Hours

A wind tunnel's training log, in which supervised hours count only if the supervisor was qualified on that day.

Trainees hand in their hours on each rig, and the colleague who supervised them signs or returns the entry. Enough counted hours qualify them to supervise from the next day. Each rig's page draws who trained whom, and each entry's page shows which qualifications would be delayed or undone if it were struck. The lab head invites people, adds rigs, names their founding operators, strikes or reinstates entries, and suspends operators until a day, a refresher or further notice. Every member can read who was renamed, by whom and when. A rig's log downloads as a spreadsheet for an audit, with when each entry was signed, its note, and why it doesn't count. Have a lab head download it, since anyone else's copy leaves out what they may not read. NOTES.md has the rules in full.

## Starting it

    ADMIN_EMAIL=you@example.com ADMIN_PASSWORD=a-long-password stet run --watch

Open http://127.0.0.1:8081 and sign in as that lab head. Under People, rename yourself and invite your colleagues, whose links `stet run` prints in place of mailing them. Then add a rig, and name a founder. The server also starts with no settings, but nobody can sign in until it has been given a lab head. A lab head can make others, and any of them can demote or disable the rest, which withdraws that lab head's invitations.

    stet prove --thorough             # proves the claims
    stet test --thorough --scripts    # needs Node 22.15 or later, Python 3 and Chromium

## Data from an earlier release

- **Earlier renamings can't be recovered.** The list begins with the first release that recorded them, so an older entry may show a name that its signer didn't have then.
- **A rig that was already retired has no known day of retirement.** A correction there can keep its entry's day or move earlier, but can't move later at all, even back to a day that it had before.
- **Earlier corrections kept only first days.** Those are read as days with no end, and are shown as they were.
- **An earlier invitation has no known sender.** It works until any lab head is next disabled or demoted. If one already has been, withdraw those that People shows as "Not known", or send them again.
- **Earlier names stay,** even if they now count as the same, as "Jo Ann" and "JoAnn" do, or show nothing.
- Once anyone has been invited, a release from before senders were recorded won't start on the data.
- Going back to a release from before suspensions takes a backup, even if nobody has been suspended, since corrections are now saved in a new form.

## What's proved

**The counting,** for any founders, suspensions and entries in any order (src/ledger.stet and src/proofs/):
- Hours count just when they're signed, aren't struck, and their signer was qualified on the day worked. No entry counts twice.
- The people who are qualified on a day are exactly the founders by then, and those with enough counted hours from earlier days, apart from anyone who's suspended that day.
- A suspension runs from its first day through its last, through the day worked that completes its refresher, or with no end. Only hours from after its first day go toward a refresher. No hours count if their signer was suspended on the day worked.
- A new suspension never qualifies anyone on a day when they weren't, and changes nobody's standing before its first day. Cancelling one costs nobody a day.
- Anyone who is qualified and isn't a founder was signed for by someone who was qualified on an earlier day. Nobody is qualified before the first founder.
- A strike never qualifies anyone on a day when they weren't, or ends a suspension sooner. A reinstatement costs nobody a day. Neither changes anyone's standing on or before the day worked, or at all if the entry isn't signed. Naming a founder or moving their day earlier harms nobody, and the reverse helps nobody.

**Reading a rig's log** (src/access.stet and src/saved_log.stet):
- It has all of that rig's founders, suspensions and signed entries, and nothing from another rig. So everyone gets the same qualifications, whoever is asking.
- What the server sends for a rig's page lists everyone who is qualified on any day, has signed hours standing or has a suspension. It has the first day on which they really are qualified, their hours that count and don't, and each teacher with the hours that they taught before that day. It has each of their suspensions, with its terms, the days that it covers and its refresher's progress. Each entry has its own people, day and hours, and is marked as counting just when it does.

**The lab head's previews and corrections** (src/impact.stet, src/striking.stet, src/founders.stet and src/suspensions.stet):
- A strike's preview is for the entry that was asked about. A preview lists everyone whose qualified days would change at all, with the days before and after, and each other entry that would stop or start counting. It lists nobody and nothing else.
- If a strike, a reinstatement, or a change of a founder or a suspension is accepted, no other entry, founder or suspension changes, and no rig. Its consequences are exactly those that the lab head was shown, and the correction that's listed has the same changes to people's days. So a preview whose consequences have changed is never accepted. That an up-to-date one is accepted is only tested.

**Handing in and signing** (src/entries.stet):
- Handing in, signing, returning and withdrawing are accepted exactly when NOTES.md allows them. None of them changes any other entry. An entry is saved with the rig, day, hours and supervisor that were sent.
- A retired rig refuses a trainee's corrected entry exactly when NOTES.md says. That a corrected entry is otherwise accepted, and the last day that a refusal gives, are only tested.

**Renamings** (src/renamings.stet):
- The lab's list has every recorded renaming, with its own person, names, author and time, and nothing else.
- An entry's list is sent to just those who may see the entry. It has all the later renamings of its trainee and supervisor, and no others. Telling which came after the entry was handed in rests on the order of Stet's ids, and is only tested.

**The spreadsheet** (src/log_sheet.stet and src/ledger.stet):
- An entry's row has the same rig, day, people, hours and status as its page. The status is Counts or Doesn't count exactly when it should be. That the other five statuses are told apart rightly is only tested.
- Unless its reader is the entry's trainee, its supervisor or a lab head, a row has no time of signing, no note, and no reason for a strike or a return.
- The suspensions that are found for a supervisor's day are exactly those that cover it. What Why then says of them is only tested.

These are about each row as it's worked out. That every entry gets a row, and that the file has each row as it was worked out, are only tested.

**Every change to the saved data,** even by code that's added later (src/state.stet and src/rules.stet):
- People hand in only their own hours, unsigned. Only the named supervisor signs or returns an entry, and only its trainee withdraws or corrects it. None of that happens to an entry that's signed or struck.
- Only a lab head strikes or reinstates an entry, changes a rig, a founder, a suspension or the time zone, or renames someone.
- Each change to a person's name adds exactly one record, with the old name, the new one, its author and its time. Nothing else is recorded there.
- No entry or founder is given a day that hasn't come, nor a suspension such a first day.
- No change takes someone over 24 hours on one day. That's of their waiting and signed entries that aren't struck.
- A retired rig takes no new entry, unless it corrects one that's already there. A corrected entry is replaced by exactly one other.
- Retiring a rig records the lab's day, which stays until the rig is brought back. No corrected entry on a retired rig moves work forward to a day after that, or forward at all if the day isn't known.
- A rig's required hours never change once an entry on it has been signed, struck or not.
- No entry is reworded or deleted, no rig or name is removed, and no line of history, past correction, suspension's reason or renaming is changed or removed.
- Each step in an entry's life adds exactly one line to its history, with that step, its author and its time. No other line is added.
- Each strike or reinstatement of a signed entry, each change of a founder, and each making, change or cancelling of a suspension is listed exactly once on its rig, with its author and time. One about a suspension has the terms before and after, and a reason that belongs to the suspended person. Nothing else is listed there. That it has the right changes to people's days is proved of the present code alone.

**Privacy** (src/access.stet and src/proofs/privacy.stet):
- The functions that fetch an entry or a rig's log give an entry that was never signed only to its trainee, its supervisor and a lab head. The queue that a supervisor is sent has every entry that waits for them, and no other.
- An entry's history, with its note and reasons, can be fetched only by those same people. When anyone else asks for the entry's details, the reply is the same whatever the history says, even if it's a refusal.
- A suspension's reasons can be fetched only by the suspended person and lab heads.

Histories and suspensions' reasons are each fetched by one function, and no other code can read them, apart from the checks on each change. That no copy is saved elsewhere, and that no other reply gives anything away, are only tested.

### Where the proofs stop

- They take Stet's store, dates and sign-in on trust. Which day it is in the lab, and which rank is the lab head's, are only tested.
- The rules on saved data are about changes that this program makes. They don't go back over rows that an earlier release saved.
- They say nothing of a call that panics, or that's over one of the server's limits on size or time. Neither saves anything.
- They end at the server's replies, and don't cover the page.

## What's checked as it runs

Nobody supervises themselves, since no such entry can be made or read back. The same goes for a suspension whose last day is before its first, a refresher of under 1 or over 5,000 hours, and a blank reason for one. An entry's, a founder's or a suspension's rig and people exist, which is checked on every change, and on the saved rows when a new release needs it. No change may leave an invitation whose known sender is disabled or isn't a lab head, or add one with no sender. The rules that are proved of every change are also checked as each is made.

Each new name, of a person or a rig, is checked too. It has to show something, have no control character and none that reorders text, and differ from every other in more than capitals, spacing and invisible characters. **Different letters that only look alike still pass,** so "Аnn" with a Cyrillic А can join Ann. So can a name with a character that just one font leaves blank.

The compiler also refuses code that sets someone's password or address for them, or that is handed their invitation's code (package.stet).

## What's only tested

- That no route tells a bystander of an unsigned entry or an email address, and that no other route gives away anything about a remark or a suspension's reasons. Each of those tests plays a scene twice with a different secret, and compares all that an outsider is sent. A new query could read the table of entries without asking src/access.stet, and only those tests would notice.
- Logbooks and which corrections are in them, the list of rigs, who counts as in training, the warnings about a suspended supervisor, the details in a supervisor's queue, the name that's shown for each person, and the order of each list. src/model.tests compares the server with a paper logbook on generated actions.
- The spreadsheet's rows and their order, and what Signed, Note and Why say. That an entry is one row, and that no cell runs as a formula, rest on Stet's CSV writer, and are tested on generated text, though not in a spreadsheet program.
- That a return, a strike and a reinstatement need a reason, and that a note or a reason is saved as it was written.
- That a reason is only saved with the decision that it was typed for. src/striking.tests tries each pair of things that can come between the typing and the press.
- Accounts, invitations and roles. src/invitations.tests draws histories of invitations and dismissals, and races them.
- Which characters tell names apart. src/naming.tests tries every letter, mark, number, symbol, blank and control in Unicode.
- That no generated request makes the server panic.
- Everything on the page: its totals, tables and drawing are read back and compared with answers worked out by hand. src/drawing.tests measures the drawing's frame in Chromium, pans to each of 30 operators, and checks that long names fit their cards. test/card_colors.py measures the contrast of every kind of card, in both themes.
- Races, lost replies, crashes and restarts.
- test/large_lab.py fills the built server with 40 people, 5,000 entries and 200 suspensions, and compares it with an independent count. test/far_reach.py makes each kind of correction with 10,000 entries resting on it, and test/flood.py checks that one member's heap of entries makes no screen grow faster than the log. test/long_sheet.py downloads a spreadsheet of 5,000 entries with the longest notes. test/earlier_data.py and src/earlier_lab.tests open data that earlier releases saved.

## Finding your way

Start at src/ledger.stet, which states the rule, and src/qualifying.stet, which works it out. No qualification is ever saved: each is worked out from the log when it's asked for, which is why a strike carries through. src/records.stet and src/state.stet have what's saved, src/access.stet says who may see and do what, and src/routes.stet lists the files that the page calls. The page starts at site/src/app.stet.

The page uses Stet's look, data tables, zoomable frame, dialogs, menus, tabs and toasts. It leaves two parts that might have fitted. `tree_view` gives each item one parent, and a trainee can have several teachers, so the drawing is our own. A `combobox` would replace the lists of people, but a lab's are short, and a plain select can group them by who was qualified that day.

## Putting it online
Stet's pages are experimental, and `stet doc KNOWN.pages` lists their known bugs.

For a hosting service, run `stet release --verify --target x86_64-linux-gnu` and then `stet deploy docker`, which adds a Dockerfile and out/backup. Ship everything in out/, and give it these settings. `stet doc DEPLOY BACKUPS` has the rest.
- HOST=0.0.0.0 serves other machines, and PORT is 8080 by default. HOSTS lists the names that people call it by, separated by commas, such as notes.example.com or a router's nas.lan or nas.fritz.box. The server refuses any other, apart from an address or a local name such as localhost.
- STET_BEHIND_PROXY=https says that a proxy in front of it handles TLS. With no proxy, as on a local network, set it to `none`. Passwords and cookies then travel unencrypted.
- DATA is the folder that it saves in, which has to be on a disk that lasts. After the first start, set DATA_THERE=1, so that it won't start empty if that disk is missing. Back it up with `out/backup --from FOLDER --to NEW_FOLDER`, and never with cp.
- ADMIN_EMAIL and ADMIN_PASSWORD add a lab head. Use an address that's yours, since its mail can reset the password. If no lab head can sign in, a new address adds another.
- SMTP is the mail relay's HOST:PORT, and SMTP_LOGIN is user:password@HOST if it needs a login. MAIL_FROM is the sender's address, and SITE_URL is where a mail's links lead.
