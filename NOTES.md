# Notes

## Open questions for the owner

- An earlier release's invitation is withdrawn "when any lab head is disabled or demoted". That's taken to mean from now on, so one whose sender was disabled or demoted before the upgrade still works until its link expires, within a week. Should the upgrade withdraw them all? Meanwhile, look in People for any whose sender is "Not known".
- Does someone who was invited as a lab head, and hasn't accepted, count as "any lab head" there? They can't have sent anything, so disabling or demoting them withdraws nothing.

## Rules that must always hold

Counting
- Hours count only if they're signed, aren't struck, and their signer was qualified on that rig on the day worked.
- A person is qualified on a rig on a given day if none of their suspensions there covers it, and they were a founding operator by then or their counted hours from earlier days reach what the rig requires. There's no other way.
- No hours count if their signer was suspended on that rig on the day worked.
- A suspension covers the days from its first: through its last day, through the day worked that completes its refresher, or until further notice. Refresher hours are the person's counted hours on that rig from after its first day. A cancelled one covers no day.
- A new suspension never qualifies anyone on a day when they weren't, and changes nobody's standing before its first day.
- Striking an entry carries through every later generation of trainees.
- Striking an entry never qualifies anyone sooner, never ends a suspension sooner, and changes nobody's standing on or before the day worked.
- People can't qualify each other out of nothing: every qualification goes back to a founding operator.
- A preview lists everyone whose qualified days would change at all, and the listed correction keeps those changes.
- The lab head's correction does just what its preview showed. If the consequences have changed since, it's refused.

Entries
- Nobody supervises themselves.
- People hand in only their own hours, and every entry starts unsigned.
- Only the named supervisor can sign or return an entry. The lab head can't do it for them.
- What an entry says never changes, and no entry is ever deleted. A correction is a new entry.
- Only its trainee can withdraw or correct an entry, and only until it's signed.
- Only the lab head can strike an entry, or reinstate one. Nobody can act on an entry while it's struck.
- A reason that was typed for a strike is never saved with a reinstatement, or the reverse.
- Nobody hands in hours for a day that hasn't come, or has more than 24 hours standing on one day.
- A corrected entry is replaced by exactly one other, of the same trainee's.
- A retired rig takes no new hours, apart from a correction of an entry that's already on it.
- No correction on a retired rig moves work forward to a day after its retirement.
- Every step in an entry's life is recorded once, with who took it and when, and the record is never changed.

The lab
- Only the lab head adds or changes rigs, names founding operators, and sets the time zone.
- Only the lab head suspends someone, or changes or cancels a suspension. Each of those needs a reason, which is never changed or removed. A suspension never moves to another person or rig.
- A founder's day, or a suspension's first day, is never one that hasn't come. A suspension's last day is never before its first.
- Each strike or reinstatement of a signed entry, each change of a founder, and each making, change or cancelling of a suspension is listed exactly once in its rig's corrections. Nothing else is.
- A rig's required hours never change once an entry on it has been signed, even if every signed entry is now struck.
- No person or rig is given a name that shows nothing, or that another has, whatever its capitals, spacing or invisible characters.
- Only the lab head sets the name that someone goes by, and nobody who is named in the log is ever removed from it.
- Nobody's name changes without exactly one record of it, which is never changed or removed. It has the old name, the new one, who changed it and when.

The spreadsheet
- Each row's status is the one on that entry's page.
- Whatever people typed, an entry is one row, and no cell runs as a formula.
- It tells its reader nothing that the pages keep from them, even when an entry was signed. So an auditor gets a lab head's download.

Who sees what
- A visitor sees nothing. People join only by the lab head's invitation.
- Nobody joins by an invitation whose sender has since been disabled or demoted.
- Every member sees the rigs, who is qualified, who trained whom, the lab head's corrections, and the people, day and hours of every entry that has been signed.
- An entry that was never signed is seen only by its trainee, its supervisor and the lab head. So is all that's written on any entry: the trainee's note, and the reason for a return, a strike or a reinstatement.
- Every member sees a suspension and its terms. Nobody but the suspended person and lab heads can learn its reasons.
- Every member can read the list of renamings, which is apart from the corrections. Everyone who may see an entry also sees each renaming of its trainee or supervisor since it was handed in.
- Only the lab head sees email addresses.

## Other rules that people will notice

- An entry is for one day, from 1 minute to 24 hours. A rig requires a whole number of hours.
- "The next day" is the day after the *work* that completed the hours, and not the day after it was signed. So the order of the signatures makes no difference, and a late signature can qualify someone from a day in the past.
- Someone may sign for a day on which they weren't qualified, and both people are warned that the hours don't count. If the signer's own hours are signed later and qualify them for that day, the hours that they supervised count too.
- Up to 24 hours can be handed in for today, however early it is. It's for the supervisor to notice.
- There's no limit on unsigned entries, and they're returned or struck one at a time.
- "Qualified from" is the first day on which someone really is qualified, so a suspension can delay it. Hours from that day on still count in their total, but aren't part of who trained them, even as a refresher.
- Anyone in the lab can be suspended, on any rig, even a retired one. That includes trainees, disabled people and lab heads, who may suspend themselves and change their own suspension. Disabling an account suspends nobody.
- Someone who's suspended can still sign, and their own hours still count.
- A refresher is from 1 to 5,000 whole hours. Suspensions may overlap, and the same hours go toward each.
- Saving a suspension with the terms that it already has lists nothing, and its reason isn't kept. A new suspension is always listed, even if its terms are the same as another's.
- A cancelled suspension leaves the rig's list of suspensions, and can't be brought back. Its terms and reasons stay in the corrections.
- A correction is in the logbook of everyone whose qualified days it changed, and not of someone who only lost counted hours. One about a suspension is also in that person's.
- A listed correction keeps everyone's days. Only its preview lists the entries that stop or start counting.
- Someone who's suspended today shows as "Suspended", and is counted neither as qualified nor as in training. If several suspensions cover today, the drawing gives the one with the most left, and the other screens give them all.
- Someone with no hours on a rig, who isn't a founder, is among its operators only while they're suspended.
- For a new syllabus, the lab head retires the rig and adds it again under another name. Entries that were never signed don't fix a rig's required hours, and its other details can always change.
- Someone appears in the drawing once they're a founder, or once some of their hours count, and also while they're suspended.
- The drawing's frame is never taller than the window, on a rig's page or in a strike's preview. A larger drawing shrinks to fit, and zooms in far enough to read every name.
- Each card has its person's whole name. A long one runs on to more rows, after a space or a hyphen where it can, and the card grows taller.
- In a strike's preview, everyone whom it would reach has the same warning colors, even a founder. In both themes, all text on a card has a contrast of at least 4.5 to 1, unless it's faded because someone else is pointed at.
- A founder's day can be in the past. A founder who had already earned the hours keeps the earlier day.
- A lab head may name themselves a founder, and may strike an entry that they worked or signed. The record says who did.
- A waiting entry shows up to five of its trainee's other entries on that rig and day, in case one is a double, and counts the rest.
- A return, a strike and a reinstatement each need a reason.
- If an entry that a lab head has open is struck or reinstated from anywhere else, even their own second tab, the page says so beside the form and empties it. Nothing is saved until they give a new reason, even if the entry has since been put back as it was.
- The lab head can strike an entry that's waiting, returned or signed. Reinstating puts it back as it was, unless that would make over 24 hours in its day.
- A strike, a reinstatement, or a change of a founder or a suspension can reach about 100,000 entries, or 25,000 if every name is as long as it can be. A larger one is refused as too large.
- Any member may see what striking a signed entry would do.
- Entries that are already on a retired rig can still be signed, returned, corrected or struck. A correction there may change the hours, and keep the day or move it earlier. It may move later only up to and including the day of retirement, and a refusal gives the last day allowed. One that moves the entry to a rig that's in use may have any day that has come, as a new entry there could.
- A rig's page shows the lab's day on which it was retired. Bringing it back clears that day, retiring it again records the new one, and other edits leave it alone. If an earlier release retired it, it has no day, and a correction there can't move later at all.
- Someone whose account is disabled keeps their qualifications, and what they signed stands. They can't be named as a supervisor, and an entry that was waiting for them stays unsigned until its trainee corrects or withdraws it. The founders dialog offers them, marked as disabled, and naming them leaves their account disabled.
- A new name, of a person or a rig, is refused if it has a control character, such as a tab, or one that reorders text, which includes the left-to-right and right-to-left marks. Other invisible characters are saved as typed, but never tell two names apart. Accents do, though the Turkish ı and İ count as i.
- A name that's already saved stays and keeps working, even if it would be refused today. The rule applies once it's changed at all, even in its capitals.
- Inviting an address that's already invited sends a new link, and gives that same person the name and role that were entered.
- An invitation belongs to the lab head who sent its latest link, whom People shows until it's accepted. A link that the invitee asks for, by resetting their password, doesn't change whose it is.
- Disabling or demoting a lab head withdraws each of their invitations that hasn't been accepted, whatever its role, and each whose sender isn't known. Enabling or promoting them brings none back.
- A withdrawn invitation frees its name. Once someone else is given that, the log shows the first as "Di (never joined)". Inviting someone anew doesn't carry over a founding day, or the entries that waited for them.
- A name that changes by a second invitation, or by that mark, is recorded as any other renaming is, in the name of the lab head who caused it. A first name, a refused change, or saving the very same name records nothing.
- The lab head that a setting adds is called "Lab head", with a number if that's taken.
- A rig's spreadsheet has the entries that its reader may see, by day, under Rig, Day, Trainee, Supervisor, Minutes, Status, Signed, Note and Why. Signed is in the lab's present time zone, as in 2027-03-01 14:05, and stays if the entry is struck. Note is what the trainee wrote on handing it in.
- Why has the latest strike's reason for Struck, and the return's for Returned. For Doesn't count it's "Bo wasn't qualified", or, if Bo was suspended that day, "Bo was suspended: " and the reason given when each such suspension was made, oldest first and joined by "; ". Otherwise it's empty.
- In the spreadsheet, Signed, Note and the reason for a strike or a return are empty unless the reader is the entry's trainee, its supervisor or a lab head. Anyone but Bo and lab heads gets just "Bo was suspended".
- A spreadsheet can be about 100 MB. A larger one is refused, since it would take the request over its memory.
- Typed text that a spreadsheet would run as a formula, or change as a number, has a ' put before it. That includes a part that follows a comma, a semicolon or a line break, as in a list with dashes.
- Days follow the lab's time zone, which is Eastern until the lab head picks another. The times in a history are shown in the reader's.
