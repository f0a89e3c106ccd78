# Visits for an Old Cat

A cat sitting board that turns friends' free hours into a run of visits, spaced the way a diabetic cat's vet has asked.

An owner posts a trip and sends its link to friends, who offer a window for any morning or evening. The owner picks one offer for each visit, and the app finds exact times or names the first visit that can't work. Confirming shows helpers their times and how to get in. They tick off each visit with the time that they came, and the next gap runs from then. A dose that's late enough to take the next visit's place calls that visit off. People are emailed when their visits, the care notes or the entry instructions change, or a visit needs someone, goes off schedule, is called off, is overdue or is missed. The owner is told to ask the vet if two doses were much too close. Each helper gets a reminder an hour before their visit. [NOTES.md](NOTES.md) has the rules.

    stet run --watch    # serves it at http://127.0.0.1:8081, and prints the code that it would mail you
    stet test           # runs the tests, which need Node 22.15 or later
    stet prove          # proves the claims

## Limits
The examples have gaps of 11 to 13 hours. Ann is the owner, Bo has Tuesday at 7:30 PM and Wednesday at 8:00 PM, and Cy has Wednesday at 8:30 AM and Thursday at 7:45 AM.

**Doses that the app may not catch**
- Real times have to be in order, so a second dose can go unrecorded. If Cy came at 8:30 AM without ticking off, and Bo then came at 9:30 for the evening before, Cy's 8:30 is refused, and Cy is told to tell the owner. If Cy ticked off first, Bo's 9:30 is refused with no word of two doses, and the card can say "All covered".
- Two helpers can be asked for times that are too close. Bo's dose at 3:30 AM makes Cy due from 2:30 to 4:30 PM, but until Cy ticks off, Bo's 8:00 PM shows as plain "Confirmed".
- Swapping out a "Too late" helper before their confirmed time doesn't tell the owner to check that they haven't been, though their due hours may have begun.
- A card says "Over" even if the final visits were never ticked off. The trip's screen still lists them, and the overdue emails do go.
- A trip that ends with a double dose keeps its warning, since no later visit can be ticked off. Unless a correction or an edit clears it, the card stays at "1 off schedule" and never says "Over".

**Plans that can't be mended in the app**
- Once a "Too soon" visit's confirmed time has passed, the owner can swap its helper but can't let their time move, since they may have been. If Cy is due from 10:00, then after 8:30 Cy can only be swapped out.
- Offers and picks close with the half day, even if a visit's due hours run past it, and the trip still says to swap helpers. If Cy is due from 1:00 to 3:00 PM for Thursday morning and withdraws at 12:15, everyone is told that it needs a visitor, but nobody can offer or be confirmed for it. The owner has to arrange that outside the app, and it shows as missed from 1:01.
- Nobody can be confirmed for a visit once its longest gap has passed, even if the vet says to give the dose. So whoever goes can't be shown the entry instructions for it, or record it.
- A trip can't be made longer once the first added visit would already be too late. An owner who is stranded has to extend it before the longest gap after the final visit has passed.
- The trip's first visit is always in the half day after the owner's last one. So if Tuesday evening's visit was made at 12:30 AM, entering that as the last visit drops Wednesday morning.
- An edit is refused if a new shortest gap would call a visit off or bring one back, and so put the next confirmed time outside the limits. Say that Bo's dose at 3:31 AM has called off Cy's 8:30, and Di is then confirmed for 3:00 PM. A shortest gap of 10 hours would bring Cy back, 6 h 30 min before Di. The edit has to wait until Di's visit is ticked off or the plan is reopened.
- A plan that an earlier release reopened before its first visit was saved as a first plan, so it still needs a pick for every visit.

**Screens that can mislead**
- The dialog for reopening says that helpers lose the entry instructions. But one whose visit was in the last 24 hours keeps them, and sees any new door code.
- A name can pass for someone else's address in the owner's list of changes, if it has an address in it and then a character that reverses the text (U+202E). Their offer and the list of friends do show the real address.

**Email**
- A friend who leaves or is removed stays on a visit that's no longer to come. If a real time that's given afterwards makes it due again, it still has their name, and they aren't emailed.
- An overdue email doesn't remind its reader to stay away from another visit of theirs that's called off.
- If a visit is brought back just after both its half day and its due hours have ended, one email can say both "Please come after all" and "You have no confirmed visits ahead."
- If a correction makes a "Too soon" visit overdue at once, the emails about it don't give the new hours, and the owner's has only a link. An overdue email follows.
- When a reopened plan is confirmed again, a time that has moved isn't marked as changed in its helper's email.
- A reminder doesn't have the entry instructions, so its helper has to follow its link and be signed in. Its care notes are those of when it was sent.
- A reminder is never sent twice, so one can be lost if the server or the relay fails just as it's handed over. The trip doesn't show that.
- Mail isn't rationed, so sixty quick edits of the care notes send each helper sixty emails.

## What's proved
A visit's *real time* is when its helper says that they came. Its *due hours* run from the shortest to the longest gap after the visit before. Its *mark* is "Too soon", "Too late" or "Called off". It's *closed to offers* once it's ticked off or its half day has ended, even if its due hours are still ahead. It's *still to come* until then, and with no tick until its due hours have ended too, unless a dose has taken its place or a later visit is ticked off. A *double dose* is a real time that's more than an hour short of the shortest gap after the one before, or after the owner's last visit.

**Times**
- Every confirmed time lies inside its helper's saved window. When it's given, it's within the owner's limits from the visit before.
- A gap runs from a visit's real time if it was made, or from the late dose if one has taken its place. Otherwise it runs from the planned time, even if the helper has been told to come hours later.
- Nobody is given a time that's under the shortest gap after any earlier visit that was made, or the owner's last.
- A real time is accepted just when it isn't in the future, isn't both over six hours early and before the due hours, and keeps the visits that were made in order.
- A helper who has come in their due hours can tick off at once with that time, unless a later visit has been made.
- An edit can't move the owner's last visit up to or past a real time that stays in the trip, or put it before one that it drops from the start. That leaves out a tick that an earlier release dropped, whose time wasn't kept.
- An edit can't end the trip before a visit that's ticked off. The owner's first visit back is never due under the shortest gap after a real time, even one that an earlier release dropped. Showing no hours if that time wasn't kept is only tested.
- If the picked offers can fit, the app finds times. If they can't, it names the first visit that can't work. The reason that it gives, and which of the times that fit it chooses, are only tested.
- Picks have to fit around real times, other confirmed times, planned times that have passed, and visits whose place a dose has taken. A gap that's already outside the limits may stay, unless either end has a pick.
- An uncovered visit shows as missed just when its planned time and the start of its due hours have both passed, and no time that's left would fit. Picks make no difference.

**Warnings**
- A visit is called off just when it has a helper and no tick, and the latest dose before it was after its time or makes it over six hours too soon. It then has that mark, with no due hours, and is never overdue.
- Any other visit is overdue just when it has a helper and no tick, over 30 minutes after the later of its confirmed time and the start of its due hours.
- Until then it has a mark just when its time is outside the limits, with the right word and hours. A marked visit whose time is still ahead is always in the trip's list of warnings.
- A coming time that's under the shortest gap after any earlier visit that was made always has a mark.
- The visits that a trip's warnings say need someone are just the uncovered ones whose place no dose has taken.
- While a confirmed trip has a visit that's still to come, it's never called "Over", and is called "All covered" just when its list of warnings is empty. That list is empty just when no visit is uncovered, too soon or too late, none whose time is ahead is called off, none since the latest tick is missed, overdue or called off, and that tick isn't a double dose.
- If the latest tick is a double dose, the card counts something as off schedule, even once every visit is closed to offers.

Only the latest tick is warned of, so "All covered" doesn't mean that all the doses so far were safely spaced. The counts on a card, and what each screen draws, are only tested.

**What each step does to a trip's visits**
- Confirming gives each picked friend their visit at the proposed time, unless it's too late for them, and changes no other helper or confirmed time. A plan is refused only if no times would fit, or if it's the first and lacks a pick. So a replacement who fits is accepted while other visits stay uncovered or off schedule.
- Offering changes only that friend's window, picking only that pick, ticking off only that tick, and correcting only that real time. So calling a visit off moves no time. These and withdrawing are accepted just when NOTES.md says.
- Withdrawing takes that friend off that visit, which then shows as uncovered or missed. Leaving or being removed does that for each of their visits that's still to come, and for no other. None of these moves a time or affects anyone else.
- Reopening takes back just the confirmed times that are still ahead. It keeps the owner's picks who can still come, and otherwise makes the helper the pick. The plan stays confirmed, so those visits are uncovered.
- Editing keeps the offers, pick, helper, confirmed time and tick of every visit that stays in the trip, and if any stays, a confirmed plan stays confirmed. Which edits are accepted is only tested, including that a broken gap blocks none.

That each request runs the right step, with what was typed, and saves the result is only tested. But the next rules hold for any request, including one that's added later.

**Every change that's saved**
- A visit gets a new helper, or its helper a new time, only if the owner had picked them for it. A helper is taken off only by withdrawing, leaving, being removed or a reopening, or when the owner drops the visit or deletes the trip.
- A confirmed plan becomes a first plan again only if none of its visits is left.
- Only ticking off or correcting an earlier visit can put a confirmed time outside the limits. That changes neither its helper nor its time.
- Only its helper ticks off a visit, and only they or the owner correct its real time. It's then never planned again, even if an edit drops it and another would bring it back.
- Anyone but the owner changes only their own part of a trip, and moves no time. Only the owner changes its entry instructions.
- Nobody posts a trip, joins one, makes an offer or sets a name for someone else. That joining takes the link, and that only a friend can offer, is only tested.
- When someone joins a trip again, their earlier visits no longer let them see the entry instructions.

**Who sees what**
- No reply or refusal gives away the saved entry instructions, except to the owner, and to a friend on the trip with a confirmed visit that's ahead or within the last day. That those people do get them is only tested.
- A stranger who asks for a trip's board, friends, details or instructions is told just what they would be if it had been deleted. The list that the first screen is made from has only trips that the user is part of.
- A friend's copy of a trip's board has no address with any offer, and no list of changes to confirm.

These say nothing of how long a reply takes, and the stranger's rule covers a new query only once it's added to src/privacy.stet. It's only tested that a link shows just two names, that a stranger who tries to change a trip learns nothing, that friends don't see picks or the link, and that no other reply or email gives them an address.

**Mail**

The proofs cover who is chosen for an email, and which visits it's about. That it's then queued and delivered, to the right address and in order, is only tested. So are all of its words, including that it's true when it's sent and leaves out the entry instructions.
- A friend is chosen when someone else gives them a visit that's still to come, takes one away or moves it. When such a visit becomes uncovered and no dose has taken its place, or it's brought back with no helper, so is everyone else on the trip. That leaves out a reopening before the first visit. Telling one from any other change, and emailing only its helpers, are only tested.
- The visits that an email asks someone to make never include one whose place a dose has taken.
- New care notes or entry instructions go to each friend with a confirmed visit that's still to come. If the visits haven't changed too, they go to nobody else, unless a visit of theirs is still marked too soon or too late. Noticing that a text has changed is only tested.
- However late an email is, the visits that it lists as lost include each coming one that the change took from its reader, unless it's theirs again. None that's theirs is listed.
- When a visit's mark is set, changed or cleared, and it keeps its helper and time and isn't ticked off, the owner is chosen. So is its helper, if they're still on the trip.
- An email about a change never lists a called-off visit as one to come to, or any other visit as called off. It lists a called-off visit for its helper and the owner if that's the news, or if it's open to offers. That it goes on doing so while the trip warns of it is only tested. This leaves out the emails about overdue and missed visits, which never mention one that's called off.
- A tick or a correction that turns a visit's dose into a double dose is always found, and only double doses are. That the owner is then emailed once is only tested.
- Each time that the server checks a trip, it finds just the overdue and missed visits that the trip warns of and that fell due within a day. One that the last check found isn't taken for new. Checking at the right times, who is then emailed, and dropping a late email are only tested.
- Each check also finds just the reminders that are due: those for a confirmed time in the next hour, unless the visit is ticked off or called off. It asks for another check by the time that the next is due, and forgets none that was sent.
- Just before a reminder goes, it's let through only if its reader is on the trip, the visit is still theirs at that time, it isn't ticked off or called off, the time hasn't passed, and it isn't recorded as sent. It's then recorded. That no reminder skips this step, that each one that's due does go, and that nobody gets two are only tested.

The proofs cover calls that return, and take the store's word for what it saves.

## What's only checked or tested
As it runs, the server also checks each change against `State.rules`, and every saved trip's windows, and its gaps up to the first tick, when a new build starts. Each time that a trip is posted or edited, it checks that the half days follow one another and aren't empty.

Generated histories are compared with a plain model, which says what's refused and what every time should be. They have up to five visits and two friends, edit the trip, give and correct real times, and cross both changes of the clocks in New York. They also try each end of the times that "would fit", check a card's counts, check that no two people are asked to come for one dose, check which visits an email asks for and which double doses are news, check that nothing lapses between two looks, check that each reminder goes once and on time, and write every waiting email again after each later step.

Everything else is only tested, including turning what's typed into saved times and limits, time zones, the times that "would fit", the warning before a second visit, signing in, races, crashes and all of the page. The leak tests can't call the starter's reset/set_password, which reads no trip.

## Finding your way
| Where | What |
|-|-|
| src/spacing.stet | The search for times, which knows nothing of dates or people |
| src/rota.stet, and its parts offering, planning, reopening, reporting and revising | A trip's visits, and all that can happen to them |
| src/counting.stet, which is another part | The time that each visit counts at, when a dose takes a visit's place, and whether one is still to come |
| src/state.stet, access.stet and trip_rules.stet | What's saved, who may see it, and what a change may do |
| src/timers.stet | The two timers of each trip, which look for lapses and for reminders |
| src/privacy.stet | The proofs that replies give nothing away |
| src/status.stet | How each visit stands, its mark, and the warnings that both screens show |
| src/double_doses.stet | Which recorded doses were much too close, and which of those are news |
| src/lapses.stet | Which visits are overdue or missed, and when to look again |
| src/reminders.stet and reminder_mail.stet | Which reminders are due, and sending each at most once |
| src/readers.stet and news.stet | Who is emailed about a change, and what it means for them |
| src/notices.stet and notice_mail.stet | Queuing every email but the reminders, and sending it |
| src/letters.stet, its part updates, and envelopes.stet | The words of the emails, and addressing them |
| src/histories.tests and model.tests | Generated histories of a trip, and the plain model |
| The rest of src/ | The queries and mutations, and the accounts |
| site/src/ | The page, which starts in app.stet |

The page uses Stet's look, dialogs, toasts, menus, combobox, avatars and icons. It leaves out extra/data_table, since visits are a drawn timeline with one fixed order, and widgets/range_slider, since a window is typed to the minute.

## Putting it online
Stet's pages are experimental, and `stet doc KNOWN.pages` lists their known bugs.

For a hosting service, run `stet release --verify --target x86_64-linux-gnu` and then `stet deploy docker`, which adds a Dockerfile and out/backup. Ship everything in out/, and give it these settings. `stet doc DEPLOY BACKUPS` has the rest.
- HOST=0.0.0.0 serves other machines, and PORT is 8080 by default. HOSTS lists the names that people call it by, separated by commas, such as notes.example.com or a router's nas.lan or nas.fritz.box. The server refuses any other, apart from an address or a local name such as localhost.
- STET_BEHIND_PROXY=https says that a proxy in front of it handles TLS. With no proxy, as on a local network, set it to `none`. Passwords and cookies then travel unencrypted.
- DATA is the folder that it saves in, which has to be on a disk that lasts. After the first start, set DATA_THERE=1, so that it won't start empty if that disk is missing. Back it up with `out/backup --from FOLDER --to NEW_FOLDER`, and never with cp.
- SMTP is the mail relay's HOST:PORT, and SMTP_LOGIN is user:password@HOST if it needs a login. MAIL_FROM is the sender's address, and SITE_URL is where a mail's links lead. Nobody can join until these are set. SMTP=log prints the mail instead, as `stet run` does.

Calls and mail aren't rationed. Anyone can create accounts, each of which can store 100 trips, and an owner can email their friends without limit by changing a trip back and forth, until they leave.
