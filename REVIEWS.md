# Reviews

## 2027-01-09, after reminders
**Tried in scenes:** very late doses with removals, leaving, corrections and edits on both sides of noon; a page and a form left open from the reminder's link; a reminder on the night that the clocks go forward; and a relay that's down or answers 421, 450 or 451, and is back from 43 to 4 minutes before the visit.

**Tried on the built server, with a relay of my own:** addresses that are refused, put off, hung on or dropped among good ones; stopping it in the middle of a mail, and then killing it; odd text in the cat's name and care notes; a stranger; a tick at the same moment as another, a withdrawal or a reopening; and the largest trip. No reminder came twice, went to the wrong person or said anything untrue.

Unless it says otherwise, each case starts from this plan. Ann's last visit is on Tuesday, March 2, at 7:00 AM, with gaps of 11 to 13 hours. Bo has Tuesday at 7:30 PM and Wednesday at 8:00 PM. Cy has Wednesday at 8:30 AM and Thursday at 7:45 AM.

### Bugs
**1. A helper who is removed while their "Too soon" visit is still to come isn't told to stay away.**
- **Input:** At 2:00 AM on Thursday, Bo ticks off Wednesday evening with that time. Cy is emailed, and later reminded, that the visit is "Too soon, due from 1:00 PM to 3:00 PM". At 12:15 PM, Ann removes Cy.
- **Right answer:** Cy is emailed not to come. NOTES.md says that someone who is removed is told that, and that for every email to a helper, a "Too soon" visit is still to come even if it's over. Rule 11 says so too. Removed at 11:55 AM, Cy does get that email.
- **What it did:** Cy gets no email, then or later. The last word that Cy has is to come between 1:00 and 3:00, so if Ann sends someone else, the cat may get two doses. Ann's dialog said that "any visits of theirs become uncovered", but her trip still shows "Cy at 7:45 AM, Too soon, due 1:00–3:00 PM".

**2. One email says both to come and that there's no visit.**
- **Input:** Ann's last visit is at 11:45 AM on Tuesday. Bo has 11:45 PM on Tuesday and Wednesday, and Cy has 11:45 AM on Wednesday. At 11:00 AM on Wednesday, Bo ticks off Tuesday with 10:45 AM on Wednesday, which calls Cy off. At 12:05 PM, Bo corrects that to 11:45 PM on Tuesday.
- **Right answer:** Cy is asked to come after all, since the visit is neither marked nor overdue, and to read the care notes and entry instructions first, as NOTES.md says of every email that lists its reader's visits.
- **What it did:** Before its link, the whole email is "Please come after all on: Wednesday morning, March 3, at 11:45 AM" and then "You have no confirmed visits ahead."

**3. An overdue email to a called-off helper doesn't say to stay away from that visit.** The session that added reminders noticed this too.
- **Input:** At 7:00 AM on Wednesday, Bo ticks off Tuesday with that time, which calls Cy off. Nobody ticks off anything more.
- **Right answer:** Cy's overdue email for Thursday morning begins by saying not to come on Wednesday morning. NOTES.md says that every email to them does, while their first screen lists it, and it still does. Cy's reminder that morning begins that way.
- **What it did:** The email doesn't mention it. That visit is a day old by then, so little harm is likely.

### For the owner to decide
Each of these follows NOTES.md or README.md, and could still hurt.
1. **Two doses close together raise no warning once both are recorded.** Bo's dose at 7:00 AM on Wednesday calls Cy off, but Cy comes at 8:30 and ticks off. Nobody is emailed, the "Called off" warning goes, and Ann's card says "All covered". The only sign is "1 h 30 min later" between the two visits.
2. **The other double dose gets no advice.** Cy ticks off 8:30 AM on Wednesday, and Bo then comes at 9:30 for Tuesday. Bo's tick is refused for being out of order, with nothing about two doses or telling the owner. Nobody is emailed, and the card says "All covered".
3. **Nobody can give up or take over a visit that's due after its half day.** In bug 1 at 12:15 PM, Cy can't withdraw and nobody can offer, though Ann's screen says to swap helpers. If Cy leaves the trip, the dialog says that the visit becomes uncovered, but it stays Cy's and nobody is emailed until it's overdue at 1:31. SPEC.md says that a withdrawal shows as an uncovered visit.
4. **A helper can be inside their due hours and miss a new dose.** In the same case, if Cy stays on the trip, the mark goes at 1:31 PM. Ann changes the care notes at 1:45, and Cy isn't emailed. Cy's reminder gives until 3:00, with the old dose.
5. **Two helpers can be asked for times that are too close.** Bo's dose at 3:30 AM on Wednesday makes Cy due from 2:30 to 4:30 PM. Until Cy ticks off, Bo's 8:00 PM shows as plain "Confirmed", as little as 3 h 30 min later. Bo's reminder does say that Cy's visit is overdue, but not that it had been put back.
6. **A card says "Over" when the final doses were never ticked off.** At 12:05 PM on Thursday with no ticks, that's all it says, while the trip lists four. The overdue emails do go.
7. **Entering a late dose as the last visit can drop the next visit.** With Tuesday evening made at 12:30 AM, Ann is told to reopen the plan first, and the edit then drops Wednesday morning. README.md gives this as a limit.
8. **Both open questions in NOTES.md stand.** A reminder has no entry instructions. And if the relay hangs up without saying whether it took one, it isn't tried again, and the trip doesn't say so.
9. **Mail isn't rationed.** Sixty quick edits of the care notes sent Bo sixty emails.

## 2027-01-09, a second look: edits, reopening, accounts and upgrades
**Tried in scenes:** shortening, extending and changing the gaps of a trip that's under way; reopening before and during a trip; forms left open while the trip or the clock changes; a canceled edit, and one from two tabs; a replacement for a visit that's due, missed or called off; and corrections after a visit's time.

**Tried on the built server, and in Chromium:** data from three earlier releases; a data file cut short, and two servers on one folder; 99 trips of 60 days; changes of the clocks at midnight, by half an hour and by two hours; 14 browser languages, and old names for time zones; long and right-to-left text, and a screen 320 pixels wide; and joining twice, wrong passwords, changing and resetting one, Back after signing out, and calls from another site. Only gap 6 came of those.

Each case starts from the plan in the review above.

### Bugs
**1. Shortening a trip can erase a dose that has just been given, and tell the owner to give another now.**
- **Input:** Bo ticks off Tuesday on time. At 8:15 AM on Wednesday, Ann is home early, opens "Edit trip", and ends the trip on Tuesday evening. At 8:18, Cy ticks off Wednesday morning with 8:15 AM and the note "Gave 2 units". At 8:20, Ann presses Save.
- **Right answer:** Ann isn't told to come before 7:15 PM, which is the shortest gap after Cy's dose. NOTES.md says that a visit that was made counts at its real time in the owner's first visit back. Stopping the edit to tell her of the tick would do too.
- **What it did:** It saved with no warning, and said "Ann's first visit back is due Wed, Mar 3, 6:30–8:30 AM", five minutes after the insulin. Cy's visit and note are gone from the trip, Ann gets no email, and putting the dates back is refused. The hours are just as wrong if the tick comes before she opens the form.

**2. The dialog for reopening says that helpers lose the entry instructions, and some don't.**
- **Input:** At 7:35 PM on Tuesday, Bo ticks off. Ann reopens the plan, and is told "Helpers lose their upcoming times, and the entry instructions, until you confirm again." She then saves a new door code.
- **Right answer:** The dialog is true. By NOTES.md, Bo keeps the instructions for 24 hours after his visit, so Ann has to be told that.
- **What it did:** Cy lost the instructions, but Bo's open page showed the new code within seconds.

**3. A correction can send the owner an email with nothing in it.** Little harm is likely, since an overdue email follows.
- **Input:** Bo ticks off Tuesday with 11:00 PM, so Cy is "Too soon", due from 10:00 AM to noon. At 9:30 AM on Wednesday, Bo corrects that to 9:45 PM, so Cy has been due since 8:45.
- **Right answer:** The emails to Ann and Cy say what has changed. NOTES.md has them sent because a correction has changed the due hours or cleared the mark.
- **What it did:** Ann's whole email, "Visits for Biscuit", is "The plan as it stands:" and the link. Cy's lists 8:30 AM as an ordinary visit. No email gives the new hours, or says that the old ones are wrong.

### For the owner to decide
Each of these could be meant, and could still hurt.
1. **Reopening before the first visit can leave the cat with nobody, and no email says so.** Cy withdraws from Thursday. Ann's last visit slips to 8:45 AM, and that edit tells her to reopen the plan first. Bo and Cy are told not to come. It's now a first plan again, so she can't confirm anyone until Thursday has an offer, which neither the dialog nor NOTES.md says. Tuesday evening passes with no "missed" email, and her card says only "3 of 4 visits offered". Confirming such a plan again also works its times out afresh, and one that moved from 7:50 to 7:30 PM wasn't marked as changed.
2. **If a called-off helper withdraws, everyone is asked to make that visit.** Bo's dose at 7:00 AM on Wednesday calls Cy off, and Cy withdraws. Ann, Bo and Di are emailed "Biscuit needs a visitor", with "Nobody is coming on: Wednesday morning", and no word of the dose. The "Called off" warning becomes "1 visit needs someone". Ann can't confirm anyone for it, but Bo knows how to get in.
3. **Swapping out a "Too late" helper doesn't ask whether they've been.** Bo's dose at 6:00 PM makes Cy due from 5:00 to 7:00 AM. Cy comes at 6:30, and hasn't ticked off when Ann swaps in Di for 7:00. She isn't told to check, since 8:30 hasn't passed. Cy's tick then gets only "That visit isn't yours."
4. **A stranded owner can't extend the trip once a dose has been missed.** All four visits are made. At 9:00 PM on Thursday, Ann's edit to add Friday and Saturday is refused, since Thursday evening was due by 8:45. Entering Cy's real 7:45 AM as the last visit is refused too.
5. **Nobody can be sent for a missed dose, even if the vet says to.** Bo has withdrawn from Tuesday. At 8:05 PM, Di offers 8:10, which is 13 h 10 min after the last dose. Ann can't confirm Di, so Di can't see how to get in or record the dose.
6. **A name can pass for someone else's address in the list of changes.** A friend named "Bo (bo@example.com) at 7:30 PM", followed by U+202E, is listed with just those words, and then their real address and time written backwards. Their offer and the list of friends do show the real address.
