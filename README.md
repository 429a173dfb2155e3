# Ahead of the Excavators

A fossil rescue plan that builders and paleontologists share. The construction manager enters the date when machines reach each zone. Paleontologists record the finds, and their leader orders the crew's work. The leader also ranks up to 20 finds that must be saved. The app marks what would be reached too late, suggests the best order for that list, offers one that saves the greatest number and follows the list as far as that allows, and shows what a delay of up to three weeks would rescue, which the leader can then ask for. Everyone with a role can download the finds as a spreadsheet, which has the field notes only for the crew.

The app can't know which day was meant when a press is held up by a poor signal, so it has one rule. **The day in an open form never changes by itself.** If the site's date is no longer the one that the form opened with as today, the press is stopped once, nothing is saved, and the form says what today is. The next press saves the day that's in the form, under the usual limits. That goes for starting, stopping, reopening, marking as lifted and entering a lift's days.

NOTES.md says who may do what, and what was decided where SPEC.md is silent.

## Starting it

    ADMIN_EMAIL=you@example.com ADMIN_PASSWORD=… stet run --watch    # http://127.0.0.1:8081
    stet test       # runs the tests, and with --scripts tries the built server too
    stet prove      # proves the claims
    stet accept     # records the saved types, after they change
    stet release    # writes the server, with the page in it, to out/

Sign in as the admin, and under People invite a construction manager, a crew leader and the rest. `stet run` prints each invitation's link in place of mailing it. People can also join by themselves, and see nothing until they're given a role. The tests and `stet run --watch` need Node 22.15 or later.

An admin can't move a date, or change their own role. But they could give any role to a second account of theirs, and can demote or disable other admins.

## What's proved
For every mutation, including any that's added later (src/rules.stet):
- Only the construction manager changes a zone or its date, and never to a day that has passed.
- Only the crew changes finds. Only its leader orders the work, starts or stops it, changes a lift's days, or changes the calendar.
- Only the leader changes the must-save list, and that changes no find, zone or order. A listed find isn't removed.
- A change of order never stops, starts or changes a find. One find is worked on at a time, and one that's started or lifted isn't moved or removed, unless the leader first stops or reopens it.
- Work starts by today, before its zone's date, and not before an earlier lift ended. A lift ends by today. A started find keeps its first day when it's lifted, and any other days that are entered begin before the zone's date.
- Recorded work never overlaps, apart from a day on which one piece ends and another begins.
- Only the leader asks, and for 1 to 21 days. A request only closes with one answer, which never changes. Only the manager grants or declines, and a grant moves the date by at least a day and no more than was asked.
- Every change to the plan adds to the activity log, which is only added to. If a new entry names a zone, that's the present name of a zone that the change was about. The rest of what an entry says is only tested, for the main ones.
- Field notes are removed with their find. They aren't wiped from the server's disk or from backups.

For what the server sends, whatever the finds, dates and calendar (src/plan.stet, must_save.stet, delays.stet and requests.stet):
- The plan lists each waiting find once, with its own days and date, and shows the one that's started. The list of finds has every find once. A find is only called lost if the machines have reached it.
- The queue is in the leader's order, with finds that they haven't placed last. A find is passed over just when, begun at its turn, it wouldn't end before its zone's date, so none is given a day on or after that. If it could still be begun, it's sent with the days that it would have taken. Each of the others gets just its working days, from the first day that the crew is free, with no idle day. A started find is in no order, and keeps the days that it still needs.
- A find is called saved or on course just when its last day is before its zone's date, and the plan's total of the two is right.
- A find that's added to the must-save list goes last, and moving one or taking it off leaves the rest in their order. The plan sends the list in that order. Going down it, a waiting find is *kept* just when it can be saved with all those kept above it. The plan says that no order can save a find just when it can't be saved even alone.
- The *best order* saves every kept find, and no order that does so saves more. It only gives up a listed find for a higher one. It's suggested just when the present order falls short of it.
- An order that saves the greatest number is always either the present one or on offer. A second choice saves more than both the present and the best one. It only gives up a listed find if no order that saves as many could save it together with the listed finds that the second choice saves above it. Each offer changes the total by as many as it says, and once it's adopted, it's the queue.
- A delay or a new date is judged by the best order with it and without it. The change in the total is right, and equals the finds that it's said to rescue less those that it gives up. Lifted finds aren't counted, though a new date can turn one from Saved to Lifted late, or back.
- In the best order, a delay only lowers the total if it rescues a listed find. The delays that are marked as rescuing one are just those that do.
- A zone whose date hasn't passed gets a tip just when a delay of up to 21 days would rescue a listed find or save more. It's for the shortest that rescues one, or if none does, the shortest that saves more.
- The manager's forms name just the finds that a date rescues and gives up in the present order. They do so for the best order too, if its total or any listed find changes. Listed finds are marked, and a lifted one is never named. A request is saved with the names and marks that the leader saw for the best order. That a zone's screen and the list of requests are sent those names is only tested.
- An offer is only adopted if its order, and the finds that it rescues, gives up and misses, are as the leader saw them. Asking, answering and withdrawing only go through if the dates, and what the days would rescue, are as they were seen. For a grant, that includes the days that are given.
- Starting, finishing, stopping and entering a lift's days only go through if the find's zone, that zone's date, and the find's estimate, stage and recorded days are as they were seen, and the site's date is the one that the form took for today. None of them changes another find or this one's zone, and only stopping or reopening changes its estimate.

For the crew's week (src/site_settings.stet):
- A week that's saved applies to every day from the site's date on, and each earlier day keeps the week that it had.

For the spreadsheet (src/spreadsheet.stet):
- It's written from a list that has every find once, with the days and outlook that the plan gives it. A lifted find has its recorded days. A find's rank is its place on the must-save list. Turning that list into rows and cells is only tested.
- No cell begins a formula, whichever of the usual separators the file is read with. That goes by Stet's CSV library, which doesn't count one that follows a space. The file hasn't been opened in a spreadsheet program.
- The compiler checks that downloading can't change the saved data, since it's a query.

For the field notes (src/privacy.stet):
- For anyone outside the crew, no reply or refusal depends on them. That covers each query and mutation about the site, including the spreadsheet.
- Recording, correcting or removing a find saves nothing about its notes anywhere else, such as in the log.
- The compiler checks that notes are only read to show, correct or remove a find, or to make the spreadsheet, and that no other file's code can get them that way.

Where the proofs stop:
- They say nothing of a call that panics, or of how long a call takes. They take Stet's store and sign-in on trust, including that a caller has the role that they were given.
- A server that refused every call would pass them. That valid calls are accepted is tested.
- The rules about changes don't cover rows that an earlier release saved, and the proof that work never overlaps takes it that those don't. A new release only checks that each find has its zone, each note and each place on the list its find, and each open request its zone's date, and that at most one find is started.
- What a crew member copies out of a note, say into a find's name, isn't covered, and nor is who they give their spreadsheet to. Nor is new code in src/finds.stet or src/spreadsheet.stet that copies a note elsewhere.

## What's checked as it runs
- Only an admin sets someone else's name. A change that broke that rule wouldn't be saved.
- The must-save list has up to 20 finds, each once. Its type can hold no other.

## What's only tested
- Working out the site's date from its time zone.
- That the suggestion gives up none of the finds that the leader's order saves, if it can, that of two unlisted finds which are alike an offer keeps the first, and that finds which the leader hasn't placed are in the order that they were recorded.
- That tips which rescue a listed find come first, and which finds an offer is said to rescue, give up or miss.
- How the counts divide between saved, on course, too late and lost, each zone's counts, and which finds a zone's or a find's own screen picks out.
- That the present order is only mentioned if it names other finds than the best one does, and that the date form gets an answer for every date that can be saved.
- The mark on a find that has overrun, the shading of days off, which requests are listed, and which delay a zone's screen opens on.
- The spreadsheet's name, headings and wording, that its rows are in the order that the finds were recorded, who recorded each, and that the crew's notes come through in full.
- The limits in NOTES.md on names, numbers of zones and finds, and how far off a day may be.
- Who can read what, apart from field notes. That includes email addresses not leaking by some other route.
- That an edit on an old screen is refused, and what happens with calls at the same moment, lost replies and crashes.
- Everything on the page, including which find is named as next, how many days too late one is said to be, that a form sends what the person saw and keeps its days, and that a press is stopped once if its figures or the site's date have changed.
- The largest site, of 100 zones and 1,000 finds with 4,000 characters of notes each, on the built server, with one open request, and with an empty and a full list. With 100 open at once, listing them takes under 2 seconds, and Chromium saves the spreadsheet in under a second. Both were measured by hand.

The forecast, both offers, the list's standings and each delay are also compared with a slow model that shares no code with them or their claims. Another test follows each forecast a find at a time, and checks that it comes true.

## Finding your way
- src/state.stet has the saved data, src/rules.stet its rules, and src/access.stet who may see and do what.
- src/planning/ is the scheduling, with no server in it. kept.stet goes down the must-save list, best_order.stet is Moore and Hodgson's method in the time that's left, and optimality.stet is its proof. fullest.stet is the second choice.
- src/survey.stet, outlook.stet, what_if.stet and gains.stet apply that to the site. Most other files in src/ export what a screen in site/src/ calls.
- share/ has what both the server and the page use, such as the words for a find's kind and verdict.
- src/planning/most_saved.stet, src/true_gain.stet and src/privacy.stet are only for proofs. The first two define what a delay truly saves.
- `busy_site` in src/main.tests fills a site for screenshots.

The page uses Stet's look, data table, sortable list, dialogs, menus, toasts and combobox. The order of work and the must-save list aren't data tables, since their rows are dragged, and people, requests and activity are plain lists. The tooltips widget was left out, since nothing that matters is shown only on hover. Stet has no part for charts, so both are drawn here.

## Putting it online
Stet's pages are experimental, and `stet doc KNOWN.pages` lists their known bugs.

For a hosting service, run `stet release --verify --target x86_64-linux-gnu` and then `stet deploy docker`, which adds a Dockerfile and out/backup. Ship everything in out/, and give it these settings. `stet doc DEPLOY BACKUPS` has the rest.
- HOST=0.0.0.0 serves other machines, and PORT is 8080 by default. HOSTS lists the names that people call it by, separated by commas, such as notes.example.com or a router's nas.lan or nas.fritz.box. The server refuses any other, apart from an address or a local name such as localhost.
- STET_BEHIND_PROXY=https says that a proxy in front of it handles TLS. With no proxy, as on a local network, set it to `none`. Passwords and cookies then travel unencrypted.
- DATA is the folder that it saves in, which has to be on a disk that lasts. After the first start, set DATA_THERE=1, so that it won't start empty if that disk is missing. Back it up with `out/backup --from FOLDER --to NEW_FOLDER`, and never with cp.
- ADMIN_EMAIL and ADMIN_PASSWORD add an admin. Use an address that's yours, since its mail can reset the password. If no admin can sign in, a new address adds another.
- SMTP is the mail relay's HOST:PORT, and SMTP_LOGIN is user:password@HOST if it needs a login. MAIL_FROM is the sender's address, and SITE_URL is where a mail's links lead.
