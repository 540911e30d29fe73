# Reviews

## 2027-01-09, of 9dcd2ec

Two bugs were found, both about names. None was found in the counting, the previews, who sees what, or the spreadsheet's cells.

### Bugs, worst first

**1. Two people, or two rigs, can be given names that look exactly alike.**
- Input: with Ann in the lab, the lab head renames Cy to "Ann" followed by U+FFFC, or invites someone as U+202E followed by "nnA". With a rig called Balance, they add "Balance" followed by U+FFFC.
- Right answer: each is refused, as "Ann" followed by U+200B is. NOTES.md says that no person or rig is given a name that another has, "whatever its capitals, spacing or invisible characters".
- What it did: all three were accepted. In Chromium, People shows each of those people as "Ann", at the same width as the real one, and a trainee's list of supervisors has all three. So hours can go to, and be signed by, an "Ann" who isn't Ann. The one who was invited under that name is in no list of renamings.
- Also accepted beside Ann: "Ann" followed by U+2800, which shows as a blank, and "A", U+200A, "nn", which shows as "Ann". So was a name of just U+3164, an invisible filler.

**2. Some ordinary names can't be read in the drawing at any zoom.**
- Input: Ann trains Marie-Ève Thériault-Roy and Marie-Ève Thériault-Beauchamp. On another rig, Mohammed Abdelrahman is a founder. Open each rig's page at 1280 by 800, and zoom in.
- Right answer: each card says who it is. NOTES.md says that the drawing "zooms in far enough to read every name", and the ticket's case 8 that each operator can be brought into view with a readable name.
- What it did: both trainees' cards say "Marie-Ève Thériault…", and neither zooming nor pointing gives the rest. Every name of over 20 characters is cut like that, so "Jean-François Tremblay" is "Jean-François Tremb…". The founder's card reads "Mohammed Abdelrahm", with nothing to show that it's cut, since the rest is white on the white background.

### For the owner to decide

Each of these was seen, and follows the rules as they're written.
- **One member can stop a lab head from downloading a rig's spreadsheet, for good.** Cy handed in 40,000 unsigned one-minute entries, each with a note of 1,000 four-byte letters, which took a script under half a minute. The lab head's download was then refused with 507, and Bo's still worked. At 30,000 it downloaded, at 121 MB. No entry can be deleted, and a struck one keeps its row and its note. Should unsigned entries have a limit, or the download take a range of days?
- **An incomplete spreadsheet looks complete.** In a bystander's copy, a row that Counts has an empty Signed, which the ticket defines as never signed. Other people's unsigned entries are missing too. Neither the link nor the file says so, and it has the same name as a lab head's. This bears on both of NOTES.md's open questions.
- **The spreadsheet gives no sign of a renaming.** Ann signed an entry and was renamed Anna, and Cy was then renamed Ann. The row says Anna, and Cy's own rows say Ann. The entry's page has a list of such renamings, but an auditor who has only the file sees none.
- **A mark can land in the middle of a note.** "Angles: -5,-10,+15" comes out as "Angles: -5,'-10,+15", a line that begins "- tare" as "'- tare", and "12:30" as "'12:30". NOTES.md allows it, but an auditor doesn't get quite what the trainee wrote.
- **"No cell runs as a formula" has never been tried in a spreadsheet program,** and none was at hand for this review. "=1+1" gets no mark after a space, a no-break space, U+200B, U+FEFF or a NUL. Those are the notes to try in the program that the auditor uses.
- **Letters from another alphabet still make a second Ann,** as README.md says. "Аnn" with a Cyrillic А was accepted, and so was "Ａnn" with a full-width one.

### What was tried

All of it was on the built server, and the page was in Chromium.
- 840 random steps on 12 rigs: handing in, signing, returning, striking, reinstating, and making, changing and cancelling each kind of suspension. After every step, the spreadsheet's Status, Note, Why and whether it has a Signed matched a count that was written for this review. The server was killed and restarted 12 times along the way, and lost nothing.
- 33 awkward notes, 18 awkward names, every time zone, days from the year 0 to 9999, and downloads by a visitor, a bystander and a disabled account.
- Races: signing against withdrawing and correcting, four entries that each nearly fill one day, and two lab heads demoting each other. Just one won each time.
- On the page: double presses of Sign and Hand in, a queue that moves under the pointer, a slow preview, a suspension that's changed while its dialog is open, dates typed a key at a time, and half-typed text on going to another entry or signing out.
- The drawing with 30 operators, wide and deep, at 1280 and 390 pixels. With 40 people, 5,000 entries and 200 suspensions, its frame still fitted the window, and each screen that was tried opened within a second.

## 2027-01-09, a second review, of e740e29

The code is the same as above, so those two bugs are still open. This review looked at accounts, the page's forms and what it displays, and the saved files. It found two more bugs, both on the page for striking an entry.

### Bugs, worst first

**3. If two lab heads set out to strike the same entry, the second one's form reinstates it.**
- Input: Balance requires 10 hours. Ann, its founder, signs 10 for Bo, and Bo later signs 10 for Cy. Di, a lab head, opens Bo's entry and types the reason "Wrong rig" above Strike entry. Meanwhile another lab head strikes it for "A double". A second or more later, Di presses Tab and Enter, or clicks the form's button.
- Right answer: the entry stays struck, and Di is told that it has changed. NOTES.md says that a correction is refused if its consequences have changed since its preview. The page does stop Di's press for a smaller change, such as a new signature further down, and also if she presses within 0.3 seconds of the other strike.
- What it did: it saved "Di reinstated it", with the reason "Wrong rig". The hours counted again, and Bo and Cy were qualified, though both lab heads meant to undo that. The preview and the button had changed to reinstating as she typed. But her reason stayed in its box, the button stayed in its place, and she got no notice and no stop.
- The reverse happens too. When both set out to reinstate, Di's press struck the entry, and its row in the spreadsheet became Struck, with the Why "Struck by mistake". The entry can be put right, but the wrong step stays in its history for good.

**4. A strike's preview draws what would happen to a founder in text that can hardly be read.**
- Input: Ann founds a 10-hour rig from Feb 1, 2026, and signs 10 hours for Bo on Feb 12. She's suspended from Mar 1 until a refresher of 2 hours, which Bo signs for Mar 5. Open that last entry, in the light theme.
- Right answer: Ann's card says "Suspended for longer" as readably as anyone else's does. Showing whom a strike would reach is what that drawing is for.
- What it did: the caption is brown on the founder's dark blue, at a contrast of 1.2 to 1, and her name is near black on it, at 2.6 to 1. The card doesn't get the warning color either. The list above the drawing is right, and the dark theme is readable.

### For the owner to decide

Each of these was seen, and none breaks a rule in NOTES.md.
- **Disabling a lab head leaves their invitations working.** Di invited a new address as a lab head, and was then disabled. That link still worked, and the new account disabled the lab head who had disabled Di. People lists the invitation, but not who sent it. Should disabling or demoting a lab head end their invitations?
- **A suspended lab head can lift their own suspension.** Di cancelled hers, and the 10 hours that she had signed during it qualified Bo at once. NOTES.md allows it, and it's listed in the corrections. Should that take another lab head, where there is one?
- **A leftover minute can still qualify someone on a retired rig.** Bo had 1 minute waiting when a 10-hour rig was retired. He corrected it to 24 hours on a day a month earlier, Ann signed, and he was qualified. NOTES.md allows it.
- **A form that's left open overnight keeps yesterday.** Hand in hours still had March 1 as its day after the lab's midnight, while the logbook moved on. The day decides whether hours count, and can't be corrected once they're signed.
- **Any member can work out when a signed entry was handed in,** though its history is kept from them, since the entry's id begins with that time. This bears on NOTES.md's second open question.

### What was tried

It was on the built server and in Chromium, apart from midnight, which was in a scene.
- What the page displays, on 14 random logs with every kind of suspension: who is qualified on past, present and future days, the drawing's lines, the groups of supervisors, and each strike preview's list and cards. All 466 comparisons matched a count that was written for this review.
- Accounts: inviting a taken, disabled or accented address, or the same one in other capitals; old links after a new invitation, a disabling or a new password; being demoted or disabled with a dialog open; and restarting with six different values of ADMIN_EMAIL.
- Forms: 19 ways to type a time and 10 to type a rig's hours, a reload while typing, a correction sent twice, two lab heads editing one rig, a slow founder's preview, and Hand in while the server was killed. Also sorting and searching the tables, bad addresses, and browsers in four languages and time zones.
- The saved files, each cut short, changed by one bit or removed, and a second server on the same folder. It either refused to start or still had every entry.
- 150 people and about 27,000 entries on three rigs. Each screen that was tried opened in about two seconds or less, and a strike that undid 149 qualifications was saved in under one. Signing stayed quick with 20 pages open.
