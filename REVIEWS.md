# Reviews

## 2027-01-09, after reminders
**Tried in scenes:** very late doses with removals, leaving, corrections and edits on both sides of noon; a page and a form left open from the reminder's link; a reminder on the night that the clocks go forward; and a relay that's down or answers 421, 450 or 451, and is back from 43 to 4 minutes before the visit.

**Tried on the built server, with a relay of my own:** addresses that are refused, put off, hung on or dropped among good ones; stopping it in the middle of a mail, and then killing it; odd text in the cat's name and care notes; a stranger; a tick at the same moment as another, a withdrawal or a reopening; and the largest trip. No reminder came twice, went to the wrong person or said anything untrue.

Unless it says otherwise, each case starts from this plan. Ann's last visit is on Tuesday, March 2, at 7:00 AM, with gaps of 11 to 13 hours. Bo has Tuesday at 7:30 PM and Wednesday at 8:00 PM. Cy has Wednesday at 8:30 AM and Thursday at 7:45 AM.

### Bugs
**1. A helper who is removed while their "Too soon" visit is still to come isn't told to stay away.**
- **Input:** At 2:00 AM on Thursday, Bo ticks off Wednesday evening with that time. Cy is emailed, and later reminded, that the visit is "Too soon, due from 1:00 PM to 3:00 PM". At 12:15 PM, Ann removes Cy.
- **Right answer:** Cy is emailed not to come. NOTES.md says that someone who is removed is told that, and that for every email to a helper, a "Too soon" visit is still to come even if it's over. Rule 11 says so too. Removed at 11:55 AM, Cy does get that email.
- **What it did:** Cy gets no email, then or later. The last word that Cy has is to come between 1:00 and 3:00, so if Ann sends someone else, the cat may get two doses. Ann's dialog said that "any visits of theirs become uncovered", but her trip still shows "Cy at 7:45 AM, Too soon, due 1:00–3:00 PM".

**2. One email says both to come and that there's no visit.**
- **Input:** Ann's last visit is at 11:45 AM on Tuesday. Bo has 11:45 PM on Tuesday and Wednesday, and Cy has 11:45 AM on Wednesday. At 11:00 AM on Wednesday, Bo ticks off Tuesday with 10:45 AM on Wednesday, which calls Cy off. At 12:05 PM, Bo corrects that to 11:45 PM on Tuesday.
- **Right answer:** Cy is asked to come after all, since the visit is neither marked nor overdue, and to read the care notes and entry instructions first, as NOTES.md says of every email that lists its reader's visits.
- **What it did:** Before its link, the whole email is "Please come after all on: Wednesday morning, March 3, at 11:45 AM" and then "You have no confirmed visits ahead."

**3. An overdue email to a called-off helper doesn't say to stay away from that visit.** The session that added reminders noticed this too.
- **Input:** At 7:00 AM on Wednesday, Bo ticks off Tuesday with that time, which calls Cy off. Nobody ticks off anything more.
- **Right answer:** Cy's overdue email for Thursday morning begins by saying not to come on Wednesday morning. NOTES.md says that every email to them does, while their first screen lists it, and it still does. Cy's reminder that morning begins that way.
- **What it did:** The email doesn't mention it. That visit is a day old by then, so little harm is likely.

### For the owner to decide
Each of these follows NOTES.md or README.md, and could still hurt.
1. **Two doses close together raise no warning once both are recorded.** Bo's dose at 7:00 AM on Wednesday calls Cy off, but Cy comes at 8:30 and ticks off. Nobody is emailed, the "Called off" warning goes, and Ann's card says "All covered". The only sign is "1 h 30 min later" between the two visits.
2. **The other double dose gets no advice.** Cy ticks off 8:30 AM on Wednesday, and Bo then comes at 9:30 for Tuesday. Bo's tick is refused for being out of order, with nothing about two doses or telling the owner. Nobody is emailed, and the card says "All covered".
3. **Nobody can give up or take over a visit that's due after its half day.** In bug 1 at 12:15 PM, Cy can't withdraw and nobody can offer, though Ann's screen says to swap helpers. If Cy leaves the trip, the dialog says that the visit becomes uncovered, but it stays Cy's and nobody is emailed until it's overdue at 1:31. SPEC.md says that a withdrawal shows as an uncovered visit.
4. **A helper can be inside their due hours and miss a new dose.** In the same case, if Cy stays on the trip, the mark goes at 1:31 PM. Ann changes the care notes at 1:45, and Cy isn't emailed. Cy's reminder gives until 3:00, with the old dose.
5. **Two helpers can be asked for times that are too close.** Bo's dose at 3:30 AM on Wednesday makes Cy due from 2:30 to 4:30 PM. Until Cy ticks off, Bo's 8:00 PM shows as plain "Confirmed", as little as 3 h 30 min later. Bo's reminder does say that Cy's visit is overdue, but not that it had been put back.
6. **A card says "Over" when the final doses were never ticked off.** At 12:05 PM on Thursday with no ticks, that's all it says, while the trip lists four. The overdue emails do go.
7. **Entering a late dose as the last visit can drop the next visit.** With Tuesday evening made at 12:30 AM, Ann is told to reopen the plan first, and the edit then drops Wednesday morning. README.md gives this as a limit.
8. **Both open questions in NOTES.md stand.** A reminder has no entry instructions. And if the relay hangs up without saying whether it took one, it isn't tried again, and the trip doesn't say so.
9. **Mail isn't rationed.** Sixty quick edits of the care notes sent Bo sixty emails.
