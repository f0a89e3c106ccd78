# Notes

## Open questions
- **What should follow a late or missed visit?** That's for the vet. The gaps are kept between planned times, and an uncovered visit keeps its planned time until someone takes it. The app shows that a visit is overdue or was missed, and never moves the later ones by itself.
- **Should a helper hear of a dose that changed while the plan was reopened?** They had no confirmed visit then, so they aren't emailed, and the email that confirms them again doesn't mention it.
- **Should the email for a removal or a deleted trip name the trip's dates?** It says "Please don't visit Biscuit", which could mislead someone who also has visits on another trip for the same cat. Rule 11 is kept within each trip.

## Rules that must always hold
1. Every confirmed time lies inside the window that its helper offered.
2. Every confirmed time is within the owner's shortest and longest gap from the visit before. For the first visit, that's the owner's last one before leaving.
3. If the picked offers can fit, the app finds times. If they can't, it names the first visit that can't work.
4. Only the owner and their confirmed helpers see the entry instructions.
5. A withdrawal shows as an uncovered visit, and moves nobody else's time.
6. A confirmed time changes only if the owner picks again for that very visit and confirms, or reopens the plan. A visit that has been ticked off is never planned again.
7. Only the owner changes a trip, picks offers and confirms the plan.
8. Nobody makes or changes an offer in someone else's name.
9. A trip is seen only by its owner and its friends.
10. The first screen never says "All covered" while the trip's screen warns of a visit.
11. A helper who loses a coming visit to the owner's change is told which, and no email tells anyone to stay away from a visit that's theirs when it's sent.
12. Only the owner sees friends' addresses, and no email has the entry instructions.

## Who may see and do what
| Who | Sees | Does |
|-|-|-|
| A visitor | The sign-in form | Creates an account |
| Anyone signed in | With a trip's link, the names of its owner and cat | Posts a trip, or joins one by its link |
| A friend | The trip's dates, gaps, care notes, offers, confirmed times and helpers' notes | Offers windows, changes or withdraws them, and leaves |
| A confirmed helper | Also the entry instructions | Also ticks off their own visits |
| The owner | All of their trip, with their picks, the link and their friends' email addresses | Edits or deletes it, picks, confirms, reopens the plan, and removes friends |

Nobody is in charge of the site, and no account can see other people's trips.

## Other rules
- There's no public board. A friend is anyone who has signed in and accepted the trip's private link, and the owner doesn't approve who joins.
- Anyone can take any name, so the owner is shown the friend's address with each offer, and with whoever a change would give a visit to.
- A trip always has two visits a day. Gaps that can't keep to that, such as 23 to 25 hours, are refused when it's posted.
- A morning is from midnight to noon, and an evening from noon to 11:59 PM. The first visit is in the half day after the owner's last one, and a last visit at noon counts as the evening's.
- Every time is shown by the clocks at the cat's home, whose zone is fixed when the trip is posted. A gap is the time that really passes, even when the clocks change. A typed time that the clocks skip is refused, and one that they repeat means the first.
- Gaps are 1 to 24 hours, in quarter hours. Among the times that fit, each visit gets the one nearest to 12 hours after the one before, or once a plan is confirmed, the one nearest to the time that it had.
- A friend has one window for each visit. A confirmed helper can change theirs only if it still includes their time.
- A first plan needs a pick for every visit. Later changes can be confirmed while other visits stay uncovered.
- Friends aren't shown picks or proposed times, though the hours that "would fit" take picks into account.
- An uncovered visit's planned time may shift when another change is confirmed.
- A visit is over once it's ticked off or its half day has ended. Nobody can then offer, withdraw or be picked for it.
- A helper can tick off a visit from an hour before its time, once. It's flagged if they haven't 30 minutes after.
- Before the owner gives someone a visit whose time has passed, they're told to check that nobody has been.
- An uncovered visit is missed once no time that's left would keep to the limits around the confirmed times. Picks make no difference to that.
- A trip's screen warns of each visit that's uncovered, and of each that's missed or flagged until a later one is ticked off. A confirmed trip's card counts the same visits, as "1 missed", "1 not ticked off" and "1 uncovered", until every visit is over and it says "Over".
- A helper sees the entry instructions until 24 hours after their last confirmed visit, or until they have none or leave the trip. Joining again doesn't bring them back.
- Editing a trip is refused if a confirmed time would break the new limits. Added visits have nobody, and dropped ones lose their offers and notes. One that was ticked off and then dropped can't be added again.
- The owner's last visit can't be moved to before a ticked-off visit that the trip now follows. That visit counts as made at its confirmed time, or when it was ticked off if that's earlier. Within these rules, its time is taken on the owner's word.
- An edit leaves a plan confirmed, even with no helpers, unless the new dates keep none of its visits. It's then a first plan again.
- Reopening a plan takes back every confirmed time that's still ahead, and keeps those helpers as picks, unless the owner has picked someone else whose window hasn't passed.
- Leaving or being removed withdraws a friend from every visit that isn't over. Removing someone also replaces the link.
- A helper is emailed when the owner changes their visits. Everyone else on the trip is emailed when a visit becomes uncovered, whether a helper goes, a confirmed trip gets longer or a plan that's under way is reopened.
- If a swap, a reopening or a shorter trip takes a visit that isn't over from its helper, their email begins by naming it and saying not to come. A visit whose time has moved is marked as changed. Either way, the subject says that their visits have changed, even if another visit needs someone.
- Someone who is removed, or whose trip is deleted, is just told not to visit the cat.
- Saving different care notes or entry instructions emails each friend with a confirmed visit that isn't over, and nobody else. The subject and the top say which has changed, and to read it on the trip. Neither text is quoted. Visits not to come to go first, if there are any.
- An email is written as it's sent, each change gets its own, and it waits up to 60 days for a relay that's down. A late one leaves out a lost visit that's the reader's again, and marks it as changed if its time differs. It still names a lost visit that has since passed, and still tells of new notes or instructions if its reader has since lost their visits.
- A trip has up to 60 days and 30 friends, and an account owns up to 100 trips.
