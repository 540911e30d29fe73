# Who Signed Your Hours

This is a wind tunnel's training log, in which supervised hours count only if the supervisor was qualified on that day.

Trainees hand in their hours on each rig, and the colleague who supervised them signs or returns the entry. Until it's signed, they can withdraw it or hand in a **replacement**. Enough counted hours qualify them to supervise from the next day, and each rig's page draws who trained whom.

A lab head invites people and adds the rigs. They also make **corrections**: they name a rig's founding operators, strike or reinstate a signed entry, and suspend an operator. A correction carries through every later generation of trainees, so the page first shows whose qualifications it would change. NOTES.md has the rules in full.

## Trying it

Start the server with a lab head. It saves the lab in the folder data/, and prints its mail in the terminal in place of sending it.

    ADMIN_EMAIL=you@example.com ADMIN_PASSWORD=a-long-password stet run

These steps go from an empty lab to a qualified trainee, and then preview a strike.

1. Open http://127.0.0.1:8080, and sign in as you@example.com with a-long-password.
2. Under **People**, press **Invite someone**, and invite Ann at ann@example.com. Invite Bo at bo@example.com too. The terminal shows a link for each of them.
3. Under **Rigs**, press **Add a rig**, and add Force balance with 10 hours to qualify.
4. Press **Founders**, choose Ann, make her qualified from February 1, 2026, and press **Name founder**.
5. Open Bo's link, set his password to a-long-password, press **Sign in with it**, and sign in as bo@example.com.
6. Press **Hand in hours**. Choose Force balance, February 2, 2026, a time of 10 and Ann as the supervisor, and press **Hand in**.
7. Open Ann's link, and sign in as ann@example.com in the same way. Under **To sign**, press **Sign**.
8. Under **Rigs**, open Force balance. The drawing has a line from Ann to Bo, whose card says "Qualified since Feb 3, 2026".
9. Sign out, and sign in as you@example.com again. On the same rig, open **Log**, and then the entry for Feb 2, 2026. Under "If this entry were struck", it says "This would undo 1 qualification.", and Bo's card says "No longer qualified". Nothing changes unless you give a reason and press **Strike entry**.

In a real lab, start with an empty data folder and your own address, and rename yourself under **People**. A lab head can make others, and any of them can demote or disable the rest. For an audit, a rig's **Log** downloads as a spreadsheet. Have a lab head download it, since anyone else's copy leaves out what they may not read.

## What's proved, and what's only tested

    stet prove --thorough             # proves the claims
    stet test --thorough --scripts    # needs Node 22.15 or later, Python 3 and Chromium

**These are proved,** for every input:

- **The counting.** Who is qualified on each day, which hours count and which days a suspension covers are just as NOTES.md says under Counting, whoever is asking. A rig's page is sent those first days and hours, each person's teachers and suspensions, and whether each entry counts.
- **A lab head's corrections.** A preview lists exactly the people whose qualified days would change, and the entries that would stop or start counting. If the correction is accepted, it does just that. That an up-to-date one is accepted is only tested.
- **Handing in and signing.** Handing in, signing, returning and withdrawing are accepted exactly when NOTES.md allows them, and an entry has the rig, day, hours and supervisor that were sent. That a good replacement is accepted is only tested.
- **Every change to the saved data,** even by code that's added later, passes the checks that NOTES.md names from src/rules.stet, apart from the three on new names and invitations. They say who may change what, that no entry is reworded or deleted, and that each step, correction and renaming is recorded once and kept. That a listed correction has the right changes to people's days is proved of the present code alone.
- **Privacy.** The functions in src/access.stet give an entry that was never signed, an entry's history and a suspension's reasons only to those who may read them. No other code can read the last two, apart from the checks on each change. A new query could still read the table of entries directly, and only the tests would notice. The compiler also refuses code that sets someone's password or address for them.
- **Some lists.** A supervisor's queue has just the entries that wait for them, and the lab's list of renamings has just the recorded ones. A spreadsheet's row, as it's worked out, has the same people, day, hours and status as the entry's page, and gives a bystander nothing from its history.

**These are checked as it runs,** on every change, and aren't proved. A new name can be read, and differs from every other. An invitation's recorded sender is still a lab head. The people and rigs that the log mentions exist, nobody supervises themselves, and a suspension doesn't end before it begins. **Different letters that only look alike still pass,** so "Аnn" with a Cyrillic А can join Ann. So can a name with a character that just one font leaves blank.

**Everything else is only tested.** That includes:

- The whole page, with its totals, tables and drawing, and that a reason is only saved with the decision that it was typed for.
- Accounts, invitations and roles, which day it is in the lab, and which characters tell names apart.
- That no route gives away a secret or an email address, and that no copy of a secret is saved elsewhere.
- Logbooks, who counts as in training, the warnings about a supervisor, the name that's shown for each person, which renamings came after an entry, and the order of each list. src/model.tests compares the server with a paper logbook.
- That a return, a strike and a reinstatement need a reason, and that a note or a reason is saved as it was written.
- That the spreadsheet has every row, what Signed, Note and Why say, and each status but Counts and Doesn't count. That no cell runs as a formula is tested on generated text, and has never been tried in a spreadsheet program.
- Races, lost replies, crashes, restarts, data from earlier releases, and logs of 5,000 to 10,000 entries.

The proofs take Stet's store, dates and sign-in on trust, and end at the server's replies. They don't go back over rows that an earlier release saved. They say nothing of a call that panics, or that's over one of the server's limits on size or time, and neither of those saves anything.

## Finding your way

Start at src/ledger.stet, which states the rule, and src/qualifying.stet, which works it out. No qualification is ever saved: each is worked out from the log when it's asked for, which is why a strike carries through. src/records.stet and src/state.stet have what's saved, src/rules.stet has the checks on each change, src/access.stet says who may see and do what, and src/routes.stet lists the files that the page calls. The page starts at site/src/app.stet, and share/ has what both sides use. AGENTS.md says how to make a change.

The page uses Stet's look, data tables, zoomable frame, dialogs, menus, tabs and toasts. It leaves two parts that might have fitted. `tree_view` gives each item one parent, and a trainee can have several teachers, so the drawing is our own. A `combobox` would replace the lists of people, but a lab's are short, and a plain select can group them by who was qualified that day.

## Putting it online

Stet's pages are experimental, and `stet doc KNOWN.pages` lists their known bugs.

For a hosting service, run `stet release --verify --target x86_64-linux-gnu` and then `stet deploy docker`, which adds a Dockerfile and out/backup. Ship everything in out/, and give it these settings. `stet doc DEPLOY BACKUPS` has the rest.
- HOST=0.0.0.0 serves other machines, and PORT is 8080 by default. HOSTS lists the names that people call it by, separated by commas, such as notes.example.com or a router's nas.lan or nas.fritz.box. The server refuses any other, apart from an address or a local name such as localhost.
- STET_BEHIND_PROXY=https says that a proxy in front of it handles TLS. With no proxy, as on a local network, set it to `none`. Passwords and cookies then travel unencrypted.
- DATA is the folder that it saves in, which has to be on a disk that lasts. After the first start, set DATA_THERE=1, so that it won't start empty if that disk is missing. Back it up with `out/backup --from FOLDER --to NEW_FOLDER`, and never with cp.
- ADMIN_EMAIL and ADMIN_PASSWORD add a lab head. Use an address that's yours, since its mail can reset the password. Nobody can sign in until there is one, and if no lab head can, a new address adds another.
- SMTP is the mail relay's HOST:PORT, and SMTP_LOGIN is user:password@HOST if it needs a login. MAIL_FROM is the sender's address, and SITE_URL is where a mail's links lead.

## Upgrading from an earlier release

A new release opens the data that an earlier one saved. It can't fill in what that one didn't record.

- **Earlier renamings can't be recovered.** The list begins with the first release that recorded them, so an older entry may show a name that its signer didn't have then.
- **A rig that was already retired has no known day of retirement.** A replacement there can keep its entry's day or move earlier, but can't move later at all, even back to a day that it had before.
- **A lab head's earlier corrections kept only first days.** Those are read as days with no end, and are shown as they were.
- **An earlier invitation has no known sender, and the upgrade doesn't withdraw it.** Its link works for the rest of its week, or until any lab head is next disabled or demoted. If one already has been, withdraw those that People shows as "Not known", or send them again.
- **Earlier names stay,** even if they now count as the same, as "Jo Ann" and "JoAnn" do, or show nothing.

Going back can take a backup. Once anyone has been invited, a release from before senders were recorded won't start on the data. Going back to one from before suspensions takes a backup even if nobody has been suspended, since a lab head's corrections are now saved in a new form.
