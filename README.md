# Ahead of the Excavators

A fossil rescue plan that builders and paleontologists share. The construction manager enters the date when machines reach each zone. Paleontologists record the finds, and their leader orders the crew's work. The app marks what would be reached too late, suggests an order that saves the most, and shows what a delay of up to three weeks would rescue, which the leader can then ask for.

NOTES.md says who may do what, and what was decided where SPEC.md is silent.

## Starting it

    ADMIN_EMAIL=you@example.com ADMIN_PASSWORD=… stet run --watch    # http://127.0.0.1:8081
    stet test       # runs the tests, and with --scripts tries the built server too
    stet prove      # proves the claims
    stet accept     # records the saved types, after they change
    stet release    # writes the server, with the page in it, to out/

Sign in as the admin, and under People invite a construction manager, a crew leader and the rest. `stet run` prints each invitation's link in place of mailing it. People can also join by themselves, and see nothing until they're given a role. The tests and `stet run --watch` need Node 22.15 or later.

An admin can't move a date, or change their own role. But they could give any role to a second account of theirs, and can demote or disable other admins.

## What's proved
For every mutation, including any that's added later (src/rules.stet):
- Only the construction manager changes a zone or its date, and never to a day that has passed.
- Only the crew changes finds. Only its leader orders the work, starts or stops it, or changes the calendar.
- A change of order never stops, starts or changes a find. One find is worked on at a time, and one whose work has begun isn't moved or removed.
- Only the leader asks for days, and only the manager grants or declines. A request is answered at most once, and a grant moves its zone's date.
- The activity log is only added to. That each change is logged is only tested, for the main ones.

For any finds, dates and calendar (src/planning, src/survey.stet and src/outlook.stet):
- No order of the waiting finds saves more than the suggested one, which has each of them once.
- An order has no find that has been started, and is given none of the days that such a find still needs. It leaves out no waiting find that the machines haven't reached.
- The forecast gives each find all of its working days, one find after another.
- A find is called saved or on course just when its last day is before its zone's date.

The compiler also checks that one function alone can open a field note, and it's proved to do so only for the crew.

## What's only tested
- Joining those parts into the plan that's shown, working out the site's date and which weekday a day is, and the count of what a delay saves. The counts are compared with a slow model that tries every order.
- That the suggestion gives up none of the finds that the leader's order saves, if it can.
- Who can read what. That includes field notes and email addresses not leaking by some other route.
- That a decision on an old screen is refused, and what happens with calls at the same moment, lost replies and crashes.
- Everything on the page.
- The largest site, of 100 zones and 1,000 finds, on the built server.

## Finding your way
- src/state.stet has the saved data, src/rules.stet its rules, and src/access.stet who may see and do what.
- src/planning/ is the scheduling, with no server in it. best_order.stet is Moore and Hodgson's method, and optimality.stet is its proof.
- src/survey.stet, outlook.stet, what_if.stet and gains.stet apply that to the site. Most other files in src/ export what a screen in site/src/ calls.
- `busy_site` in src/main.tests fills a site for screenshots.

The page uses Stet's look, data table, sortable list, dialogs, menus, toasts and combobox. The order of work isn't a data table, since its rows are dragged, and people, requests and activity are plain lists. The tooltips widget was left out, since nothing that matters is shown only on hover. Stet has no part for charts, so both are drawn here.

## Putting it online
Stet's pages are experimental, and `stet doc KNOWN.pages` lists their known bugs.

For a hosting service, run `stet release --verify --target x86_64-linux-gnu` and then `stet deploy docker`, which adds a Dockerfile and out/backup. Ship everything in out/, and give it these settings. `stet doc DEPLOY BACKUPS` has the rest.
- HOST=0.0.0.0 serves other machines, and PORT is 8080 by default. HOSTS lists the names that people call it by, separated by commas, such as notes.example.com or a router's nas.lan or nas.fritz.box. The server refuses any other, apart from an address or a local name such as localhost.
- STET_BEHIND_PROXY=https says that a proxy in front of it handles TLS. With no proxy, as on a local network, set it to `none`. Passwords and cookies then travel unencrypted.
- DATA is the folder that it saves in, which has to be on a disk that lasts. After the first start, set DATA_THERE=1, so that it won't start empty if that disk is missing. Back it up with `out/backup --from FOLDER --to NEW_FOLDER`, and never with cp.
- ADMIN_EMAIL and ADMIN_PASSWORD add an admin. Use an address that's yours, since its mail can reset the password. If no admin can sign in, a new address adds another.
- SMTP is the mail relay's HOST:PORT, and SMTP_LOGIN is user:password@HOST if it needs a login. MAIL_FROM is the sender's address, and SITE_URL is where a mail's links lead.
