# Notes

## Open questions
- **Should a trip that ends with a double dose ever say "Over"?** The card counts one until a later visit is ticked off or a correction clears it, and after the final visit there's no later one. So that card stays at "1 off schedule" until the trip is deleted, including on trips that ended before this rule.

## Rules that must always hold
1. Every confirmed time lies inside the window that its helper offered.
2. Whenever a visit is given a confirmed time, it's within the owner's shortest and longest gap from the visit before, going by the time that one counts at. For the first visit, that's the owner's last one before leaving.
3. If the picked offers can fit, the app finds times. If they can't, it names the first visit that can't work.
4. Only the owner and their confirmed helpers see the entry instructions.
5. A withdrawal shows as an uncovered visit, and moves nobody else's time.
6. A confirmed time changes only if the owner picks again for that very visit and confirms, or reopens the plan. A visit that has been ticked off is never planned again.
7. Only the owner changes a trip, picks offers and confirms the plan.
8. Nobody makes or changes an offer in someone else's name.
9. A trip is seen only by its owner and its friends.
10. The first screen never says "All covered" while the trip's screen warns of a visit.
11. A helper who loses a coming visit to the owner's change is told which, and no email tells anyone to stay away from a visit that's theirs when it's sent, unless it's called off.
12. Only the owner sees friends' addresses, and no email has the entry instructions.
13. Only a real time can put a confirmed time outside the limits, and a coming visit that's outside them is always warned of.
14. Only its helper ticks off a visit, and only they or the owner correct its real time. Neither changes anyone's confirmed time.
15. Nobody is given a time that's under the shortest gap after any earlier visit that was made, and a coming time that's under it is always marked.
16. While a visit is called off, no screen or email asks its helper to come to it, or calls it overdue.
17. Calling a visit off changes nobody's confirmed time.
18. A reminder goes only to the visit's confirmed helper, and all that it says is true when it's sent.
19. Nobody gets two reminders for one visit at one confirmed time.
20. The owner's first visit back is never shown as due under the shortest gap after a dose that was recorded.
21. Nobody is asked to make a visit whose place a dose has taken.
22. A helper who is taken off a visit that's still to come is told, unless they gave it up themselves.

## Who may see and do what
| Who | Sees | Does |
|-|-|-|
| A visitor | The sign-in form | Creates an account |
| Anyone signed in | With a trip's link, the names of its owner and cat | Posts a trip, or joins one by its link |
| A friend | The trip's dates, gaps, care notes, offers, confirmed and real times, and helpers' notes | Offers windows, changes or withdraws them, and leaves |
| A confirmed helper | Also the entry instructions | Also ticks off their own visits, and corrects their real times |
| The owner | All of their trip, with their picks, the link and their friends' email addresses | Edits or deletes it, picks, confirms, reopens the plan, corrects real times, and removes friends |

Nobody is in charge of the site, and no account can see other people's trips.

## Other rules
- There's no public board. A friend is anyone who has signed in and accepted the trip's private link, and the owner doesn't approve who joins.
- Anyone can take any name, so the owner is shown the friend's address with each offer, and with whoever a change would give a visit to.
- A trip always has two visits a day. Gaps that can't keep to that, such as 23 to 25 hours, are refused when it's posted.
- A morning is from midnight to noon, and an evening from noon to 11:59 PM. The first visit is in the half day after the owner's last one, and a last visit at noon counts as the evening's.
- Every time is shown by the clocks at the cat's home, whose zone is fixed when the trip is posted. A gap is the time that really passes, even when the clocks change. A typed time that the clocks skip is refused, and one that they repeat means the first. The exception is a real time that's given while the hour is repeating, which means the latest that has come.
- Gaps are 1 to 24 hours, in quarter hours. Among the times that fit, each visit gets the one nearest to 12 hours after the one before, or once a plan is confirmed, the one nearest to the time that it had.
- A friend has one window for each visit. A confirmed helper can change theirs only if it still includes their time.
- A first plan needs a pick for every visit. Later changes can be confirmed while other visits stay uncovered, even after a reopening.
- Friends aren't shown picks or proposed times, though the hours that "would fit" take picks into account.
- An uncovered visit's planned time may shift when another change is confirmed. If a real time has put it outside the limits, it then moves back inside them if it can, and never further out. A displaced one stays where it is, unless someone is picked for it.
- A visit is over once it's ticked off or its half day has ended. Nobody can then offer or be picked for it, and only its helper can withdraw, if it's still to come.
- A visit is *still to come* until it's over. With no tick it stays so until its due hours have ended too, unless it's displaced or a later visit is ticked off.
- A helper can tick off a visit once, from an hour before its confirmed time or the start of its due hours, whichever is earlier, with or without a mark, and gives its real time: the date and time that they came. That's filled in with now, and is blank once the visit is overdue, or if it's called off, from 30 minutes after its confirmed time.
- A real time can't be in the future, or over six hours before the confirmed time unless the due hours had started by then. It has to be after the owner's last visit and every earlier visit that was made, and before every later one, so no two share a minute. A correction follows the same rules.
- A helper who is called off, and whose tick is refused with a time from before the late dose or in that same minute, is also told: "If you did come then, tell the owner now. There may have been two doses."
- A tick from before real times were asked for counts at its confirmed time, or when it was ticked if that's earlier.
- A visit that was made counts at its real time in the gaps that are shown, proposed times, "would fit", "missed" and the owner's first visit back. Any other counts at its planned time, so a missed visit moves nothing, unless it's displaced.
- A visit that isn't made is *displaced* by the latest real time before it, which may be the owner's last visit, if that dose was after its planned time, or the shortest gap from the dose ends over six hours after it. It then counts at that dose's time, with or without a helper, and no gap is shown before it.
- A visit's due hours run from the shortest to the longest gap after the visit before. A confirmed time outside them is marked "Too soon" or "Too late", with those hours, wherever it's given. That lasts until it fits, is ticked off or is overdue, even past the end of its half day. The warning says to ask the vet if nothing fits.
- A displaced visit that has a helper is marked "Called off" wherever its time is given, with no due hours, and is never overdue. Its helper is told not to come, and which dose has taken its place. The owner is told to ask the vet.
- A displaced visit with no helper shows and counts as uncovered, or later missed, and the trip says which dose has taken its place. It isn't said to need someone, and no hours that "would fit" are listed with it. Friends have a button to offer for a displaced visit only if some later time would fit.
- A helper who is called off can still tick off, and the visit then counts at its own real time. A correction, an edit or a confirmed pick can also bring it back. Their first screen lists it for as long as it isn't over or the trip warns of it.
- A gap that a real time has broken never blocks an edit, or confirming other visits. A pick for the visit at either end of it has to mend it.
- A visit falls due at its planned time, or at the start of its due hours if that's later. It's overdue, and flagged as not ticked off, once 30 more minutes have passed.
- Before the owner gives someone a visit whose time has passed, they're told to check that nobody has been.
- An uncovered visit is missed once it has fallen due and no time that's left would keep to the limits around the confirmed times. Picks make no difference to that.
- A *double dose* is two real times in a row, of which the first may be the owner's last visit, that are more than an hour short of the shortest gap. The trip warns everyone of it, with both times, until a later visit is ticked off. That goes by the trip as it stands, so a correction or an edit can raise or clear the warning.
- A trip's screen warns of each visit that's uncovered or off schedule, and of each that's missed or flagged until a later one is ticked off. It warns of one that's called off until a later one is ticked off or every visit is over, and always while its time is ahead. A confirmed trip's card counts the same visits, as "1 missed", "1 not ticked off", "1 off schedule" and "1 uncovered", and one that's called off is off schedule, as is a double dose. It says "Over" once no visit is still to come, unless the trip warns of a double dose.
- A helper sees the entry instructions until 24 hours after their last confirmed visit, or until they have none or leave the trip. Joining again doesn't bring them back.
- Editing a trip is refused if it would put a gap outside the new limits, unless a real time had already broken that gap. A gap that ends at a visit that was made is also let through if its two planned times would fit, and so is one to an added visit if it would fit the confirmed time before it. If the edit displaces a visit or brings it back, the next gap is let through too, unless it ends at a confirmed visit with no tick. Added visits have nobody, and dropped ones lose their offers and notes. One that was ticked off and then dropped can't be added again.
- An edit can't end the trip before a visit that's ticked off. The refusal names the latest such visit, and when it was made. One that an earlier release left off the end still counts in the owner's first visit back, which isn't shown if its time wasn't kept.
- The owner's last visit can't be moved to before a ticked-off visit that the trip now follows. That goes by its real time. Nor can it be moved to or past the real time of a visit that's still in the trip. Within these rules, its time is taken on the owner's word.
- An edit leaves a plan confirmed, even with no helpers, unless the new dates keep none of its visits. It's then a first plan again.
- Reopening a plan takes back every confirmed time that's still ahead, and keeps those helpers as picks, unless the owner has picked someone else whose window hasn't passed. Even before the first visit, the plan stays confirmed: those visits are uncovered and can be missed, and keep their planned times where those fit.
- Leaving or being removed withdraws a friend from every visit that isn't over, and from each of their own that's still to come. Removing someone also replaces the link.
- A helper is emailed when the owner changes their visits. Everyone else on the trip is emailed when a visit becomes uncovered, whether a helper goes, a confirmed trip gets longer or a plan that's under way is reopened. So they are if a real time or an edit makes an uncovered visit still to come again. A reopening before the first visit's time emails only the helpers. A displaced visit is left out, and everyone else is emailed if it's brought back with no helper while it's still to come.
- If a swap, a reopening or a shorter trip takes a visit that's still to come from its helper, their email begins by naming it and saying not to come. A visit whose time has moved is marked as changed. Either way, the subject says that their visits have changed, even if another visit needs someone.
- Someone who is removed, or whose trip is deleted, is told that trip's dates, and not to come for its visits.
- Every email that lists its reader's visits says to read the current care notes and entry instructions first.
- When a visit is marked too soon or too late, its helper and the owner are emailed, whoever gave the time. They're emailed again if a correction or an edit of the trip changes its due hours or clears the mark.
- When a visit is called off or brought back, its helper and the owner are emailed, even if it's over. A correction that leaves it called off is no news to its helper. Every email to them begins by saying not to come, for as long as their first screen lists it, and leaves it out of their visits.
- A helper who is brought back is asked to come after all, unless their time is then marked or overdue. They're then told that it's no longer called off, with its due hours or that its time has passed.
- When a tick or a correction makes a double dose, the owner alone is emailed both times and told to ask the vet now, even if they gave the time or a later visit has been made. One that makes two gets one email. A correction that leaves the same two too close is no news, and nor is an edit. A late email has the times as they stand, and is dropped if the trip no longer has that double dose.
- When a visit becomes overdue, its helper and the owner are emailed, and when one becomes missed, the owner is. Each goes once, within five minutes. A replacement who's overdue in turn causes a new one, and so does a visit that stops being overdue or missed and then is again.
- After an outage, such an email is dropped if the visit fell due over 24 hours ago, or the trip no longer gives that same warning. So nobody is called overdue for a visit that's now too soon, or someone else's.
- Saving different care notes or entry instructions emails each friend with a confirmed visit that's still to come, and nobody else. The subject and the top say which has changed, and to read it on the trip. Neither text is quoted. Visits not to come to go first, if there are any.
- For every email to a helper, and on the first screen, a visit that's marked too soon or too late also counts as still to come until the mark goes or a later visit is ticked off.
- A helper is emailed a reminder an hour before their confirmed time, within five minutes, or at once if less is left when they're confirmed or brought back. After an outage it goes late, until the minute of the confirmed time has ended. None goes for a visit that's ticked off, called off, or no longer theirs at that time.
- A new helper or a new confirmed time gets a new reminder. Someone who has had one, and then loses the visit and gets it back at the same time, gets no other.
- A reminder's subject is like "Reminder: Biscuit at 7:30 PM", followed by any mark with its due hours. It gives the day, that mark, and the care notes as they stand, which no other email quotes. It says when the latest visit before theirs was really made, which may be the owner's last, and whether the visit just before is overdue or missed.
- An email is written as it's sent, and each change gets its own. Any but a reminder waits up to 60 days for a relay that's down. A late one leaves out a lost visit that's the reader's again, and marks it as changed if its time differs. It still names a lost visit that has since passed, and still tells of new notes or instructions if its reader has since lost their visits.
- A trip has up to 60 days and 30 friends, and an account owns up to 100 trips.
