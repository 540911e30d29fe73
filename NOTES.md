# Notes

There are no open questions for the owner.

A **correction** is always a lab head's: striking or reinstating a signed entry, changing a founder, or making, changing or cancelling a suspension. A **replacement** is a trainee's: the entry that they hand in, by pressing Correct, in place of an unsigned one.

## Rules that must always hold

A name after a rule is its check on each change. It's a function in src/rules.stet, under the same heading, and `State.rules` in src/state.stet runs it under that name. For the other rules, it's the type or the file to start at.

### Counting
These are in src/ledger.stet, and what follows from them is in src/proofs/.
- Hours count only if they're signed, aren't struck, and their signer was qualified on that rig on the day worked, and so wasn't suspended.
- A person is qualified on a rig on a given day if none of their suspensions there covers it, and they were a founding operator by then or their counted hours from earlier days reach what the rig requires. There's no other way, so every qualification goes back to a founding operator.
- A suspension covers the days from its first: through its last day, through the day worked that completes its refresher, or until further notice. Refresher hours are the person's counted hours on that rig from after its first day. A cancelled one covers no day.
- A new suspension never qualifies anyone on a day when they weren't, and changes nobody's standing before its first day.
- Striking an entry carries through every later generation of trainees. It never qualifies anyone sooner, never ends a suspension sooner, and changes nobody's standing on or before the day worked.

### The lab and its rigs
- Only a lab head adds or changes a rig, a founder or a suspension, or sets the time zone. `only_head_sets_up`
- No rig is ever removed, and nor is anyone who is named in the log. `people_and_rigs_stay`, and `State.invariants`
- No entry or founder is given a day that hasn't come, nor a suspension such a first day. `days_have_come`
- A rig's required hours never change once an entry on it has been signed, even if every signed entry is now struck. `required_hours_stay`
- A suspension's last day is never before its first. `Terms` in src/records.stet

### Entries
- Nobody supervises themselves. `Work` in src/records.stet
- People hand in only their own hours, and every entry starts unsigned. `entries_start_unsigned`
- What an entry says never changes, and no entry is ever deleted. `entries_say_the_same`
- Only the named supervisor can sign or return an entry, and a lab head can't do it for them. Only its trainee can withdraw or replace it, and only until it's signed. None of that happens while it's struck. `only_its_people_move_it`
- Only a lab head can strike an entry, or reinstate one. `only_head_strikes`
- A replaced entry has exactly one replacement, which is a new entry of the same trainee's. `replacements_are_one_for_one`
- Nobody has more than 24 hours standing on one day, even by a reinstatement. `hours_fit_in_the_day`

### Retired rigs
- Retiring a rig records the lab's day, which its page shows. Other edits leave that alone, bringing the rig back clears it, and retiring it again records the new one. `retirements_are_dated`
- A retired rig takes no new hours, apart from the replacement of an entry that's already on it. `retired_rigs_rest`
- No replacement on a retired rig moves work forward to a day after its retirement, or forward at all if that day isn't known. `work_stays_before_retirement`

### An entry's history
- No line of an entry's history is ever changed or removed. `history_is_fixed`
- Every step in an entry's life is recorded once, with who took it and when, in a line that belongs to its trainee. `steps_are_recorded`, `lines_name_the_step`, `lines_name_the_author`, `lines_are_the_trainees`
- A reason that was typed for a strike is never saved with a reinstatement, or the reverse. src/striking.stet and site/src/strike_section.stet

### A lab head's corrections
- Each correction is listed exactly once on its rig, and is never changed or removed there. `corrections_are_fixed`, `strikes_are_listed`, `foundings_are_listed`, `rulings_are_listed`, `corrections_are_listed_once`
- The list says what was done, by whom and when, and has nothing else. A suspension never moves to another person or rig. `corrections_are_true`
- Making, changing or cancelling a suspension, which the code calls a ruling, needs a reason. That's never changed or removed. `reasons_are_fixed`, `rulings_have_reasons`
- A preview lists everyone whose qualified days would change at all. The correction does just what its preview showed, and is listed with those changes. If the consequences have changed since, it's refused. src/impact.stet

### Names
- Only a lab head sets the name that someone goes by. `only_head_names`
- Nobody's name changes without exactly one record of it, which is never changed or removed. It has the old name, the new one, who changed it and when. `renamings_are_fixed`, `renamings_are_recorded`, `renamings_are_true`
- No person or rig is given a name that shows nothing, or that has a control character, such as a tab, or one that reorders text, which includes the left-to-right and right-to-left marks. `new_names_are_readable`
- No person or rig is given a name that another has, whatever its capitals, spacing or invisible characters. `new_names_are_distinct`

### Invitations
- People join only by a lab head's invitation. src/invitations.stet
- Nobody joins by an invitation whose recorded sender has since been disabled or demoted. An earlier release's has no recorded sender, and an upgrade doesn't withdraw it, even if whoever sent it was already disabled or demoted. It's withdrawn when any lab head who has joined is next disabled or demoted. `invitations_have_senders`

### Who sees what
These are in src/access.stet, apart from the last, which is in src/people.stet.
- A visitor sees nothing.
- Every member sees the rigs, who is qualified, who trained whom, the corrections, and the people, day and hours of every entry that has been signed.
- An entry that was never signed is seen only by its trainee, its supervisor and lab heads. So is all that's written on any entry: the trainee's note, and the reason for a return, a strike or a reinstatement.
- Every member sees a suspension and its terms. Nobody but the suspended person and lab heads can learn its reasons.
- Every member can read the list of renamings, which is apart from the corrections. Everyone who may see an entry also sees each renaming of its trainee or supervisor since it was handed in.
- Only lab heads see email addresses.

### The spreadsheet
These are in src/log_sheet.stet.
- Each row's status is the one on that entry's page.
- Whatever people typed, an entry is one row, and no cell runs as a formula.
- It tells its reader nothing that the pages keep from them, even when an entry was signed.

## Other rules that people will notice

### Handing in and signing
- An entry is for one day, from 1 minute to 24 hours. Up to 24 hours can be handed in for today, however early it is, and it's for the supervisor to notice. There's no limit on unsigned entries, and they're returned or struck one at a time.
- Someone may sign for a day on which they weren't qualified, or were suspended, and both people are warned that the hours don't count. If the signer later turns out to have been qualified that day, they do.
- A waiting entry shows up to five of its trainee's other entries on that rig and day, in case one is a double, and counts the rest.
- A return, a strike and a reinstatement each need a reason.
- Days follow the lab's time zone, which is Eastern until a lab head picks another. The times in a history are shown in the reader's.

### Qualifying
- "The next day" is the day after the *work* that completed the hours, and not the day after it was signed. So the order of the signatures makes no difference, and a late signature can qualify someone from a day in the past.
- "Qualified from" is the first day on which someone really is qualified, so a suspension can delay it. Hours from that day on still count in their total, but aren't part of who trained them, even as a refresher.
- A founder's day can be in the past, and one who had already earned the hours keeps the earlier day. A lab head may name themselves.

### Rigs
- A rig requires a whole number of hours. Entries that were never signed don't fix that, and its other details can always change. For a new syllabus, a lab head retires the rig and adds it again under another name.
- Entries on a retired rig can still be signed, returned, replaced or struck. A replacement there may change the hours, and keep the day or move it earlier. If it moves too late, the refusal gives the last day allowed. A replacement on a rig that's in use may have any day that has come.

### Suspensions
- Anyone in the lab can be suspended, on any rig, even a retired one. That includes trainees, disabled people and lab heads, who may suspend themselves and change their own suspension.
- A refresher is from 1 to 5,000 whole hours. A suspended person's own hours still count. Suspensions may overlap, and the same hours go toward each.
- Saving a suspension with the terms that it already has lists nothing, and its reason isn't kept. A new one is always listed, even with the same terms as another.
- A cancelled suspension leaves the rig's list of suspensions, and can't be brought back. Its terms and reasons stay in the corrections.
- Someone who's suspended today shows as "Suspended", and is counted neither as qualified nor as in training. Someone with no hours, who isn't a founder, is among a rig's operators only while they're suspended. If several suspensions cover today, the drawing gives the one with the most left, and the other screens give them all.

### Strikes and other corrections
- A lab head can strike an entry that's waiting, returned or signed, even one that they worked or signed. Reinstating puts it back as it was. Any member may see what striking a signed entry would do.
- If an entry that a lab head has open is struck or reinstated from anywhere else, even their own second tab, the page says so beside the form and empties it. Nothing is saved until they give a new reason, even if the entry has since been put back as it was.
- A listed correction keeps everyone's days, and only its preview lists the entries that stop or start counting. It's in the logbook of everyone whose qualified days it changed, and not of someone who only lost counted hours. One about a suspension is also in that person's.
- A correction can reach about 100,000 entries, or 25,000 if every name is as long as it can be. A larger one is refused as too large.

### The drawing
- Someone appears in it once they're a founder, or once some of their hours count, and also while they're suspended.
- Its frame is never taller than the window, on a rig's page or in a strike's preview. A larger drawing shrinks to fit, and zooms in far enough to read every name.
- Each card has its person's whole name. A long one runs on to more rows, after a space or a hyphen where it can, and the card grows taller.
- In a strike's preview, everyone whom it would reach has the same warning colors, even a founder. In both themes, all text on a card has a contrast of at least 4.5 to 1, unless it's faded because someone else is pointed at.

### Accounts and invitations
- Disabling someone's account suspends nobody: they keep their qualifications, and what they signed stands. They can't be named as a supervisor, and an entry that was waiting for them stays unsigned until its trainee replaces or withdraws it. The founders dialog offers them, marked as disabled, and naming them leaves their account disabled.
- Inviting an address that's already invited sends a new link, and gives that same person the name and role that were entered.
- An invitation belongs to the lab head who sent its latest link, whom People shows until it's accepted. A link that the invitee asks for, by resetting their password, doesn't change whose it is.
- Disabling or demoting a lab head withdraws their invitations that haven't been accepted, whatever the role, and enabling or promoting them brings none back. Disabling or demoting someone who never accepted their own withdraws nothing.

### Names
- The invisible characters that a name may have are saved as typed. Accents tell two names apart, though the Turkish ı and İ count as i.
- A name that's already saved stays and keeps working, even if it would be refused today. The rules apply once it's changed at all, even in its capitals.
- A withdrawn invitation frees its name. Once someone else is given that, the log shows the first as "Di (never joined)", with a number if that's taken, and with a long name cut to 75 bytes. Inviting someone anew doesn't carry over a founding day, or the entries that waited for them.
- A name that changes by a second invitation, or by that mark, is recorded as a renaming by the lab head who caused it. A first name, a refused change, or saving the very same name records nothing.
- The lab head that a setting adds is called "Lab head", with a number if that's taken.

### The spreadsheet
- It has the rig's entries that its reader may see, by day, under Rig, Day, Trainee, Supervisor, Minutes, Status, Signed, Note and Why. Signed is in the lab's present time zone, as in 2027-03-01 14:05, and stays if the entry is struck. Note is what the trainee wrote on handing it in.
- Why has the latest strike's reason for Struck, and the return's for Returned. For Doesn't count it's "Bo wasn't qualified", or, if Bo was suspended that day, "Bo was suspended: " and the reason given when each such suspension was made, oldest first and joined by "; ". Otherwise it's empty.
- Signed, Note and the reason for a strike or a return are empty unless the reader is the entry's trainee, its supervisor or a lab head. Anyone but Bo and lab heads gets just "Bo was suspended".
- Typed text that would run as a formula, or change as a number, has a ' put before it. That includes a part that follows a comma, a semicolon or a line break, as in a list with dashes.
- It can be about 100 MB. A larger one is refused, since it would take the request over its memory.
