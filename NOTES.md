# Notes

README.md says what a real time, due hours, a mark and a double dose are, and has the limits.

## Rules that must always hold
1. Every confirmed time lies inside the window that its helper offered.
2. Whenever a visit is given a confirmed time, it's within the owner's shortest and longest gap from the visit before, going by the time that one counts at. For the first visit, that's the owner's last one before leaving.
3. If the picked offers can fit, the app finds times. If they can't, it names the first visit that can't work.
4. Only the owner and their confirmed helpers see the entry instructions.
5. A withdrawal shows as an uncovered visit, and moves nobody else's time.
6. A confirmed time changes only if the owner picks again for that very visit and confirms, or reopens the plan. A visit that has been ticked off is never planned again.
7. Only the owner changes a trip, picks offers and confirms the plan.
8. Nobody makes or changes an offer in someone else's name.
9. A trip is seen only by its owner and its friends.
10. The first screen never says "All covered" while the trip's screen warns of a visit.
11. A helper who loses a coming visit to the owner's change is told which, and no email tells anyone to stay away from a visit that's theirs when it's sent, unless it's called off.
12. Only the owner sees friends' addresses, and no email has the entry instructions.
13. Only a real time can put a confirmed time outside the limits, and a coming visit that's outside them is always warned of.
14. Only its helper ticks off a visit, and only they or the owner correct its real time. Neither changes anyone's confirmed time.
15. Nobody is given a time that's under the shortest gap after any earlier visit that was made, and a coming time that's under it is always marked.
16. While a visit is called off, no screen or email asks its helper to come to it, or calls it overdue.
17. Calling a visit off changes nobody's confirmed time.
18. A reminder goes only to the visit's confirmed helper, and all that it says is true when it's sent.
19. Nobody gets two reminders for one visit at one confirmed time.
20. The owner's first visit back is never shown as due under the shortest gap after a dose that was recorded.
21. Nobody is asked to make a visit whose place a dose has taken.
22. A helper who is taken off a visit that's still to come is told, unless they gave it up themselves.

## Who may see and do what
| Who | Sees | Does |
|-|-|-|
| A visitor | The sign-in form | Creates an account |
| Anyone signed in | With a trip's link, the names of its owner and cat | Posts a trip, or joins one by its link |
| A friend | The trip's dates, gaps, care notes, offers, confirmed and real times, and helpers' notes | Offers windows, changes or withdraws them, and leaves |
| A confirmed helper | Also the entry instructions | Also ticks off their own visits, and corrects their real times |
| The owner | All of their trip, with their picks, the link and their friends' email addresses | Edits or deletes it, picks, confirms, reopens the plan, corrects real times, and removes friends |

Nobody is in charge of the site, and the owner doesn't approve who joins: a friend is anyone who has signed in and accepted the trip's link.
- Anyone can take any name, so the owner is shown the friend's address with each offer, and with whoever a change would give a visit to.
- Friends aren't shown picks or proposed times, though the hours that "would fit" take picks into account.
- A helper sees the entry instructions until 24 hours after their last confirmed visit, or until they have none or leave the trip. Joining again doesn't bring them back.

## A trip and its clock
- A trip has up to 60 days and 30 friends, and an account owns up to 100 trips.
- A trip has two visits a day. A morning is from midnight to noon, and an evening from noon to 11:59 PM. A last visit at noon counts as the evening's.
- Gaps are 1 to 24 hours, in quarter hours. Gaps that can't keep to two visits a day, such as 23 to 25 hours, are refused.
- Every time is shown by the clocks at the cat's home, whose zone is fixed when the trip is posted. A gap is the time that really passes, even when the clocks change. A typed time that the clocks skip is refused, and one that they repeat means the first. The exception is a real time that's given while the hour is repeating, which means the latest that has come.

## How a visit stands
- A visit is *displaced* if it has no tick, and the latest real time before it, which may be the owner's last visit, was after its planned time, or the shortest gap from that dose ends over six hours after it. The dose has then taken its place.
- A visit *counts at* its real time if it was made, at the dose's time if it's displaced, and otherwise at its planned time, so a missed visit moves nothing. Gaps, due hours, proposed times, "would fit", "missed" and the owner's first visit back all go by that time.
- A visit is *closed to offers* once it's ticked off or its half day has ended. Nobody can then offer or be picked for it, and a refusal says that it's over.
- A visit is *still to come* until it's closed to offers. With no tick it stays so until its due hours have ended too, unless it's displaced or a later visit is ticked off. For every email to a helper, and on the first screen, one that's marked too soon or too late also counts as still to come, until the mark goes or a later visit is ticked off.
- A visit *falls due* at its planned time, or at the start of its due hours if that's later. With a helper, it's *overdue*, and flagged as not ticked off, once 30 more minutes have passed, unless it's called off. With none, it's *missed* once it has fallen due and no time that's left would keep to the limits around the confirmed times, whatever is picked.
- A confirmed time outside its due hours is marked "Too soon" or "Too late", with those hours, wherever it's given. That lasts until it fits, is ticked off or is overdue, even past the end of its half day. The warning says to ask the vet if nothing fits.

## Offers, picks and plans
- A friend has one window for each visit. A confirmed helper can change theirs only if it still includes their time.
- A friend can withdraw from any visit that's open to offers, and from their own for as long as it's still to come. Leaving or being removed withdraws them from all of those, and removing someone also replaces the link.
- A first plan needs a pick for every visit. Later changes can be confirmed while other visits stay uncovered.
- Picks have to fit around real times, other confirmed times, planned times that have passed, and displaced visits. A gap that a real time has broken may stay, but a pick for the visit at either end of it has to mend it.
- Among the times that fit, each visit gets the one nearest to 12 hours after the one before, or once a plan is confirmed, the one nearest to the time that it had.
- An uncovered visit's planned time may shift when another change is confirmed. If a real time has put it outside the limits, it then moves back inside them if it can, and never further out.
- Before the owner gives someone a visit whose planned time has passed, they're told to check that nobody has been.
- Reopening a plan takes back every confirmed time that's still ahead, and keeps those helpers as picks, unless the owner has picked someone else whose window hasn't passed. Those visits are then uncovered and can be missed, and keep their planned times where those fit.
- A plan stays confirmed through any reopening or edit, even with no helpers, unless new dates keep none of its visits. It's then a first plan again.

## Ticking off
- A helper can tick off a visit once, from an hour before its confirmed time or the start of its due hours, whichever is earlier, and gives its real time. That's filled in with now, and is blank once the visit is overdue.
- A real time can't be in the future, or over six hours before the confirmed time unless the due hours had started by then. It has to be after the owner's last visit and every earlier visit that was made, and before every later one, so no two share a minute. A correction follows the same rules.
- A tick from before real times were asked for counts at its confirmed time, or when it was ticked if that's earlier.

## Displaced and called-off visits
- No gap is shown before a displaced visit, and the trip says which dose has taken its place. Its planned time stays where it is unless someone is picked for it, and friends have a button to offer for it only if some later time would fit. A correction, an edit or a confirmed pick can bring it back.
- One with no helper shows and counts as uncovered, or later missed, with no hours that "would fit".
- One with a helper is marked "Called off" wherever its time is given, with no due hours. Its helper is told not to come, and the owner to ask the vet. The helper's first screen lists it for as long as it's open to offers or the trip warns of it.
- That helper can still tick off, with no time filled in from 30 minutes after their confirmed one. If their tick is refused with a time that's no later than the late dose, they're also told: "If you did come then, tell the owner now. There may have been two doses."

## Warnings
- A trip's screen warns of each visit that's uncovered or off schedule, and of each that's missed or overdue until a later one is ticked off. It warns of one that's called off until a later one is ticked off or every visit is closed to offers, and always while its time is ahead.
- It warns everyone of a double dose, with both times, until a later visit is ticked off. That goes by the trip as it stands, so a correction or an edit can raise or clear the warning.
- A confirmed trip's card counts the same visits, as "1 missed", "1 not ticked off", "1 off schedule" and "1 uncovered". A called-off visit and a double dose each count as off schedule. The card says "Over" once no visit is still to come, unless the trip warns of a double dose.

## Editing a trip
- Added visits have nobody, and dropped ones lose their offers and notes. One that was ticked off and then dropped can't be added again.
- An edit can't end the trip before a visit that's ticked off. The refusal names the latest such visit, and when it was made. If an earlier release left one off the end and didn't keep its time, the owner's first visit back isn't shown.
- The owner's last visit can't be moved to before the real time of a visit that the trip now follows, nor to or past that of a visit that's still in the trip.
- An edit is refused if it would put a gap outside the new limits. It lets through a gap:
  - that a real time had already broken;
  - that ends at a visit that was made, if its two planned times would fit;
  - that follows a visit which the edit displaces or brings back, unless it ends at a confirmed visit with no tick;
  - that ends at an added visit, if it would fit the confirmed time before it.

## Who is emailed
| When | Who |
|-|-|
| The owner gives a helper a visit that's still to come, moves it or takes it away | That helper |
| A visit that's still to come, and isn't displaced, comes to need someone. Its helper may have gone, the trip got longer or the plan been reopened, or a real time or an edit may have brought it back or made it still to come again | Everyone but whoever did it. A reopening before the first visit's time emails only the helpers |
| The care notes or the entry instructions are saved with different text | Each friend with a confirmed visit that's still to come, and nobody else |
| A visit is marked too soon or too late, or a correction or an edit changes its due hours or clears the mark | Its helper and the owner, whoever gave the time |
| A visit is called off or brought back, even after its half day. A correction that leaves it called off is no news | Its helper and the owner |
| A tick or a correction makes a double dose, even if a later visit has been made. One that makes two gets one email. An edit is no news, and nor is a correction that leaves the same two too close | The owner alone, even if they gave the time |
| A visit becomes overdue | Its helper and the owner |
| A visit becomes missed | The owner |
| It's an hour before a confirmed time, or less is left when its helper is confirmed or brought back | That helper, as a reminder |

- Each change gets its own email. One about an overdue or missed visit goes once, within five minutes. A replacement who's overdue in turn causes a new one, and so does a visit that stops being overdue or missed and then is again.
- A reminder also goes within five minutes, unless the visit is ticked off or called off. A new helper or a new confirmed time gets a new one, but someone who loses a visit and gets it back at the same time doesn't.

## What an email says
- An email about a change begins by saying not to come to any visit that the change took from its reader, and marks a time that has moved as changed. Either way, its subject says that their visits have changed, even if another visit needs someone.
- While a called-off helper's first screen lists that visit, their reminders and their emails about changes begin by saying not to come to it, and leave it out of their visits. An email about an overdue visit doesn't mention it.
- A helper who is brought back is asked to come after all, unless their time is then marked or overdue. They're then told that it's no longer called off, with its due hours or that its time has passed.
- For new care notes or entry instructions, the subject and the top say which has changed, and to read it on the trip. Only visits not to come to go before that.
- Every email that lists its reader's visits says to read the current care notes and entry instructions first.
- Someone who is removed, or whose trip is deleted, is told that trip's dates, and not to come for its visits.
- An email about a double dose has both times, and says to ask the vet now.
- A reminder's subject is like "Reminder: Biscuit at 7:30 PM", followed by any mark with its due hours. It gives the day, that mark, and the care notes, which no other email quotes. It says when the latest visit before theirs was really made, which may be the owner's last, and whether the visit just before is overdue or missed.

## Late email
An email is written as it's sent. A reminder waits until the minute of its confirmed time has ended, and any other waits up to 60 days for a relay that's down.
- A late email about a change leaves out a lost visit that's the reader's again, and marks it as changed if its time differs. It still names a lost visit that has since passed, and still tells of new notes or instructions if its reader has since lost their visits.
- One about an overdue or missed visit, or a double dose, is dropped if the trip no longer has it. So nobody is called overdue for a visit that's now too soon, or someone else's. One about an overdue or missed visit is also dropped once a later visit is ticked off, or if it fell due over 24 hours ago.
