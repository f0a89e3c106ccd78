# Visits for an Old Cat

This web app helps the owner of a diabetic cat to arrange its care for a trip. The cat needs insulin twice a day, and the vet has set a shortest and a longest gap between doses. Friends say when they could come, and the app turns their free hours into exact times that keep to those gaps.

While the owner is away, each helper gets a reminder before their visit, and ticks it off with the time that they came. The next gap runs from then. The app warns people, on screen and by email, when a visit needs someone, is late or would come too soon after the last dose.

## Try it
This example plans two visits for a cat called Biscuit. You play both Ann, the owner, and her friend Bo.

1. **Start the server** from this folder, and wait until it prints `Open http://127.0.0.1:8081`. It saves everything in data/, and prints each email instead of sending it.

       stet run --watch

2. **Make Ann's account.** Open http://127.0.0.1:8081 and press "Create an account". Enter `ann@example.com`, the name `Ann` and the password `a-password`, and press "Join". The terminal prints a code like this one. Enter yours, and press "Join" again.

       mail: not sent, to "ann@example.com": "Your code to join"
       mail:   nvjw-fcm7-rwym

3. **Post the trip.** Press "Post a trip", fill in these fields, and press "Post the trip".

   | Field | Value |
   |-|-|
   | Cat's name | Biscuit |
   | Day and time of your last visit | Tomorrow's date, and 7:00 AM |
   | Need help through | The date of the day after tomorrow |
   | Final visit that day | Morning |
   | Shortest and longest gap, in hours | 11 and 13 |
   | Entry instructions | The key is under the blue pot. |

4. **Make Bo's account.** Copy the trip's "Link for friends", and open it in a private window or another browser. Create an account for `bo@example.com` with the name `Bo`, as you did for Ann, and then press "Join this trip".
5. **Offer some hours.** As Bo, press "Offer a time" on the evening visit, enter 5:00 PM to 10:00 PM, and press "Send offer". Then offer 8:30 AM to 10:00 AM for the morning visit.
6. **Pick the offers.** As Ann, press "Pick" beside each of them. The trip says "Every visit fits", and proposes 7:30 PM and 8:30 AM, unless the clocks change that night. An evening visit that was any earlier would be over 13 hours before Bo could come again.
7. **Confirm.** Press "Confirm the plan". Bo's window now shows those two times and where the key is, and the terminal prints the email to Bo.

Press Ctrl+C to stop the server. [NOTES.md](NOTES.md) has the rules for all that can happen from here.

## What's proved and what's only tested
`stet prove` proves the claims in the code for every input. `stet test` runs the tests, which need Node 22.15 or later.

A visit's *real time* is when its helper says that they came. Its *due hours* run from the shortest to the longest gap after the visit before. Its *mark* is "Too soon", "Too late", or "Called off" if a late dose has taken its place. A *double dose* is a real time that's more than an hour short of the shortest gap after the one before, or after the owner's last visit.

### Proved
**Times**
- Every confirmed time lies inside its helper's window. When it's given, it's within the owner's limits from the visit before, and at least the shortest gap after every earlier visit that was made.
- If the picked offers can fit, the app finds times. If they can't, it names the first visit that can't work.
- A real time is accepted only if it isn't in the future, and keeps the visits that were made in order. An edit can't end the trip before a visit that's ticked off, and the owner's first visit back is never due under the shortest gap after a real time.

**Changes**
- Offering, picking, withdrawing, ticking off and correcting are accepted just when NOTES.md says, and move nobody's confirmed time. A helper's withdrawal leaves their visit uncovered or missed.
- A visit gets a new helper or a new confirmed time only if the owner had picked that friend for it. Reopening takes back just the times that are still ahead, and an edit keeps the helper and confirmed time of every visit that stays.
- Only the real time of an earlier visit can put a confirmed time outside the limits.
- Only its helper ticks off a visit, and only they or the owner correct its real time. It's then never planned again.
- A friend changes only their own part of a trip. Nobody posts a trip, joins one, makes an offer or sets a name for someone else.

**Warnings**
- A visit is called off, overdue, missed, too soon or too late just when NOTES.md says. A coming time that's under the shortest gap after an earlier visit that was made always has a mark.
- A trip's warnings never ask for someone to make a visit whose place a dose has taken.
- While a confirmed trip has a visit that's still to come, its card never says "Over", and says "All covered" just when there's nothing to warn of. If the latest tick is a double dose, the card counts something as off schedule. Earlier ticks aren't warned of, so "All covered" doesn't mean that every dose so far was safely spaced.

**Privacy**
- No reply or refusal gives away the entry instructions, except to the owner, and to a friend on the trip with a confirmed visit that's ahead or within the last day.
- A stranger who asks for a trip's board, friends, details or instructions is told just what they would be if it had been deleted. A friend's copy of the board has no address with any offer.

**Who is chosen for an email**
- A friend is chosen when someone else gives them a coming visit, moves it or takes it away, and when the notes or instructions change while they have one. When a visit keeps its helper and time, has no tick, and its mark changes, the owner is chosen, and so is that helper if they're still on the trip.
- When a coming visit becomes uncovered and no dose has taken its place, everyone else on the trip is chosen, unless the plan was reopened before its first visit.
- The visits that an email about a change lists to come to are never called off, and those that it lists as lost are never its reader's.
- A tick or a correction that turns a dose into a double dose is always found. Each check of a trip finds just the reminders that are due, and just the overdue and missed visits that it warns of and that fell due within a day.
- A reminder is let through only if its reader is still expected at that time, and it isn't recorded as sent.

The proofs cover calls that return, and take the store's word for what it saves. They say nothing of how long a reply takes, and the stranger's rule covers a new query only once it's added to src/privacy.stet.

### Only tested
Everything else is only tested. That includes these parts, which are easy to mistake for proved ones.
- **Requests.** Each runs the right step with what was typed, whatever the time zone, and despite races and crashes. Signing in works.
- **Planning.** The app chooses the best of the times that fit, gives the right reason when none does, shows the right hours that "would fit", and accepts the right edits.
- **The page.** Every screen shows what it should, including the counts on a card and the warning before a second visit.
- **Mail.** Each email is queued and delivered on time, in order and to the right address. Its words are true, and leave out the entry instructions. The app notices when a text has changed, tells a reopening from other changes, and sends nobody a reminder twice.
- **The rest of who sees what.** Joining takes the link, only a friend can offer, helpers do get the entry instructions, and friends see no picks or addresses. The leak tests can't call the starter's reset/set_password, which reads no trip.

Most tests are scenes, which run the real page and server with a simulated clock and network. Others compare generated histories of up to five visits and two friends with a plain model, across both changes of the clocks in New York.

As it runs, the server also checks each change against `State.rules`. When a new build starts, it checks every saved trip's windows, and its gaps up to the first tick.

## Limits
The examples have gaps of 11 to 13 hours. Ann is the owner, Bo has Tuesday at 7:30 PM and Wednesday at 8:00 PM, and Cy has Wednesday at 8:30 AM and Thursday at 7:45 AM.

**Doses that the app may not catch**
- Real times have to be in order, so a second dose can go unrecorded. If Cy came at 8:30 AM without ticking off, and Bo then came at 9:30 for the evening before, Cy's 8:30 is refused, and Cy is told to tell the owner. If Cy ticked off first, Bo's 9:30 is refused with no word of two doses, and the card can say "All covered".
- Two helpers can be asked for times that are too close. Bo's dose at 3:30 AM makes Cy due from 2:30 to 4:30 PM, but until Cy ticks off, Bo's 8:00 PM shows as plain "Confirmed".
- Swapping out a "Too late" helper before their confirmed time doesn't tell the owner to check that they haven't been, though their due hours may have begun.
- A card says "Over" even if the final visits were never ticked off. The trip's screen still lists them, and the overdue emails do go.
- A trip that ends with a double dose keeps its warning, since no later visit can be ticked off. Unless a correction or an edit clears it, the card stays at "1 off schedule" and never says "Over".

**Plans that can't be mended in the app**
- Once a "Too soon" visit's confirmed time has passed, the owner can swap its helper but can't let their time move, since they may have been. If Cy is due from 10:00, then after 8:30 Cy can only be swapped out.
- Offers and picks close with the half day, even if a visit's due hours run past it, and the trip still says to swap helpers. If Cy is due from 1:00 to 3:00 PM for Thursday morning and withdraws at 12:15, everyone is told that it needs a visitor, but nobody can offer or be confirmed for it. The owner has to arrange that outside the app, and it shows as missed from 1:01.
- Nobody can be confirmed for a visit once its longest gap has passed, even if the vet says to give the dose. So whoever goes can't be shown the entry instructions for it, or record it.
- A trip can't be made longer once the first added visit would already be too late. An owner who is stranded has to extend it before the longest gap after the final visit has passed.
- The trip's first visit is always in the half day after the owner's last one. So if Tuesday evening's visit was made at 12:30 AM, entering that as the last visit drops Wednesday morning.
- An edit is refused if a new shortest gap would call a visit off or bring one back, and so put the next confirmed time outside the limits. Say that Bo's dose at 3:31 AM has called off Cy's 8:30, and Di is then confirmed for 3:00 PM. A shortest gap of 10 hours would bring Cy back, 6 h 30 min before Di. The edit has to wait until Di's visit is ticked off or the plan is reopened.
- A plan that an earlier release reopened before its first visit was saved as a first plan, so it still needs a pick for every visit.

**Screens that can mislead**
- The dialog for reopening says that helpers lose the entry instructions. But one whose visit was in the last 24 hours keeps them, and sees any new door code.
- A name can pass for someone else's address in the owner's list of changes, if it has an address in it and then a character that reverses the text (U+202E). Their offer and the list of friends do show the real address.

**Email**
- A friend who leaves or is removed stays on a visit that's no longer to come. If a real time that's given afterwards makes it due again, it still has their name, and they aren't emailed.
- An overdue email doesn't remind its reader to stay away from another visit of theirs that's called off.
- If a visit is brought back just after both its half day and its due hours have ended, one email can say both "Please come after all" and "You have no confirmed visits ahead."
- If a correction makes a "Too soon" visit overdue at once, the emails about it don't give the new hours, and the owner's has only a link. An overdue email follows.
- When a reopened plan is confirmed again, a time that has moved isn't marked as changed in its helper's email.
- A reminder doesn't have the entry instructions, so its helper has to follow its link and be signed in. Its care notes are those of when it was sent.
- A reminder is never sent twice, so one can be lost if the server or the relay fails just as it's handed over. The trip doesn't show that.
- Mail isn't rationed, so sixty quick edits of the care notes send each helper sixty emails.

## Finding your way
| Where | What |
|-|-|
| src/spacing.stet | The search for times, which knows nothing of dates or people |
| src/rota.stet, and its parts offering, planning, reopening, reporting and revising | A trip's visits, and all that can happen to them |
| src/counting.stet, which is another part | The time that each visit counts at, when a dose displaces it, and whether it's still to come |
| src/state.stet, access.stet and trip_rules.stet | What's saved, who may see it, and what a change may do |
| src/timers.stet | The two timers of each trip, which look for lapses and for reminders |
| src/privacy.stet | The proofs that replies give nothing away |
| src/status.stet | How each visit stands, its mark, and the warnings that both screens show |
| src/double_doses.stet | Which recorded doses were much too close, and which of those are news |
| src/lapses.stet | Which visits are overdue or missed, and when to look again |
| src/reminders.stet and reminder_mail.stet | Which reminders are due, and sending each at most once |
| src/readers.stet and news.stet | Who is emailed about a change, and what it means for them |
| src/notices.stet and notice_mail.stet | Queuing every email but the reminders, and sending it |
| src/letters.stet, its part updates, and envelopes.stet | The words of the emails, and addressing them |
| src/histories.tests and model.tests | Generated histories of a trip, and the plain model |
| src/cast.tests and inbox.tests | What the scenes share: their people, plans and clock, and reading their mail |
| The rest of src/ | The queries and mutations, and the accounts |
| site/src/ | The page, which starts in app.stet |

The page uses Stet's look, dialogs, toasts, menus, combobox, avatars and icons. It leaves out extra/data_table, since visits are a drawn timeline with one fixed order, and widgets/range_slider, since a window is typed to the minute.

## Putting it online
Stet's pages are experimental, and `stet doc KNOWN.pages` lists their known bugs.

For a hosting service, run `stet release --verify --target x86_64-linux-gnu` and then `stet deploy docker`, which adds a Dockerfile and out/backup. Ship everything in out/, and give it these settings. `stet doc DEPLOY BACKUPS` has the rest.
- HOST=0.0.0.0 serves other machines, and PORT is 8080 by default. HOSTS lists the names that people call it by, separated by commas, such as notes.example.com or a router's nas.lan or nas.fritz.box. The server refuses any other, apart from an address or a local name such as localhost.
- STET_BEHIND_PROXY=https says that a proxy in front of it handles TLS. With no proxy, as on a local network, set it to `none`. Passwords and cookies then travel unencrypted.
- DATA is the folder that it saves in, which has to be on a disk that lasts. After the first start, set DATA_THERE=1, so that it won't start empty if that disk is missing. Back it up with `out/backup --from FOLDER --to NEW_FOLDER`, and never with cp.
- SMTP is the mail relay's HOST:PORT, and SMTP_LOGIN is user:password@HOST if it needs a login. MAIL_FROM is the sender's address, and SITE_URL is where a mail's links lead. Nobody can join until these are set. SMTP=log prints the mail instead, as `stet run` does.

Calls and mail aren't rationed. Anyone can create accounts, each of which can store 100 trips, and an owner can email their friends without limit by changing a trip back and forth, until they leave.
