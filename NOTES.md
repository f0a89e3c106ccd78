# Notes

## Open questions
- **Is it always two visits a day?** The brief speaks of mornings and evenings, so a trip has one visit in each. Gaps that can't keep to that, such as 23 to 25 hours, are refused when the trip is posted.
- **What should follow a late or missed visit?** That's for the vet. The gaps are kept between planned times, and an uncovered visit keeps its planned time until someone takes it. The app shows that a visit is overdue or was missed, and never moves the later ones by itself.
- **Who counts as a friend?** A trip says when a home is empty, so there's no public board. A friend is anyone who has signed in and accepted the trip's private link.

## Rules that must always hold
1. Every confirmed time lies inside the window that its helper offered.
2. Every confirmed time is within the owner's shortest and longest gap from the visit before. For the first visit, that's the owner's last one before leaving.
3. If the picked offers can fit, the app finds times. If they can't, it names the first visit that can't work.
4. Only the owner and their confirmed helpers see the entry instructions.
5. A withdrawal shows as an uncovered visit, and moves nobody else's time.
6. A confirmed time moves only if the owner picks again for that very visit, and confirms.
7. Only the owner changes a trip, picks offers and confirms the plan.
8. Nobody makes or changes an offer in someone else's name.
9. A trip is seen only by its owner and its friends.

## Who may see and do what
| Who | Sees | Does |
|-|-|-|
| A visitor | The sign-in form | Creates an account |
| Anyone signed in | With a trip's link, the names of its owner and cat | Posts a trip, or joins one by its link |
| A friend | The trip's dates, gaps, care notes, offers, confirmed times and diary | Offers windows, changes or withdraws them, and leaves |
| A confirmed helper | Also the entry instructions | Also ticks off their own visits |
| The owner | All of their trip, with their picks, the link and their friends' email addresses | Edits or deletes it, picks, confirms, reopens the plan, and removes friends |

Nobody is in charge of the site, and no account can see other people's trips.
