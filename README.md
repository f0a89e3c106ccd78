# Visits for an Old Cat

A cat sitting board that turns friends' free hours into a run of visits, spaced the way a diabetic cat's vet has asked.

An owner posts a trip and sends its link to friends, who offer a window for any morning or evening. The owner picks one offer for each visit, and the app finds exact times or names the first visit that can't work. Confirming shows helpers their times and how to get in. They tick off each visit, and are emailed when anything changes. [NOTES.md](NOTES.md) has the rules.

    stet run --watch    # serves it at http://127.0.0.1:8081, and prints the code that it would mail you
    stet test           # runs the tests, which need Node 22.15 or later
    stet prove          # proves the claims

## What's proved
- Every confirmed time lies inside its helper's saved window, and within the owner's limits from the visit before. If that visit is uncovered, the gap is from the time that it's planned for.
- The search times as many visits as any choice of times could, so the one where it stops is the first that can't work. Turning picks into the search's windows, and the explanation on the screen, are only tested.
- Withdrawing takes that helper off the visit. Neither that nor leaving moves any time, or takes anyone else off a visit.
- Confirming changes a helper or their time only on a visit that the owner has picked again, and never on one that's been ticked off. A new helper is the one who was picked, and their time hasn't passed.
- Editing a trip doesn't move the time of any helper who keeps their visit.
- The saved entry instructions are only read for the owner, or for a friend with a confirmed visit that's ahead or within the last day. That no screen or reply passes them on is only tested.
- Only a trip's owner changes its entry instructions, and nobody posts a trip in someone else's name.

## What's only checked or tested
The server checks on every change that a friend alters only their own part of a trip, and that nobody makes an offer in someone else's name. Everything else is only tested, including time zones and clock changes, keeping strangers out, email, races, crashes and all of the page.

## Finding your way
| Where | What |
|-|-|
| src/spacing.stet | The search for times, which knows nothing of dates or people |
| src/rota.stet, and its parts offering, planning and revising | A trip's visits, and all that can happen to them |
| src/state.stet, access.stet and trip_rules.stet | What's saved, who may see it, and what a change may do |
| The rest of src/ | The queries and mutations, the mail and the accounts |
| site/src/ | The page, which starts in app.stet |

The page uses Stet's look, dialogs, toasts, menus, combobox, avatars and icons. It leaves out extra/data_table, since visits are a drawn timeline with one fixed order, and widgets/range_slider, since a window is typed to the minute.

## Putting it online
Stet's pages are experimental, and `stet doc KNOWN.pages` lists their known bugs.

For a hosting service, run `stet release --verify --target x86_64-linux-gnu` and then `stet deploy docker`, which adds a Dockerfile and out/backup. Ship everything in out/, and give it these settings. `stet doc DEPLOY BACKUPS` has the rest.
- HOST=0.0.0.0 serves other machines, and PORT is 8080 by default. HOSTS lists the names that people call it by, separated by commas, such as notes.example.com or a router's nas.lan or nas.fritz.box. The server refuses any other, apart from an address or a local name such as localhost.
- STET_BEHIND_PROXY=https says that a proxy in front of it handles TLS. With no proxy, as on a local network, set it to `none`. Passwords and cookies then travel unencrypted.
- DATA is the folder that it saves in, which has to be on a disk that lasts. After the first start, set DATA_THERE=1, so that it won't start empty if that disk is missing. Back it up with `out/backup --from FOLDER --to NEW_FOLDER`, and never with cp.
- SMTP is the mail relay's HOST:PORT, and SMTP_LOGIN is user:password@HOST if it needs a login. MAIL_FROM is the sender's address, and SITE_URL is where a mail's links lead. Nobody can join until these are set. SMTP=log prints the mail instead, as `stet run` does.
