# Ahead of the Excavators

When fossils turn up on a building site, there is seldom time to lift them all before the machines arrive. This web app gives the builders and the paleontologists one plan, which shows the fossils that can be lifted in time and what a few more days would save.

The construction manager divides the site into *zones*, and enters the date when machines will reach each. Paleontologists record each *find* and the days that it takes to lift, and their leader puts the finds in order for a single crew. A find is saved only if its work ends before its zone's date. The app marks the finds that would be too late, and suggests a better order if there is one. The leader can also ask for up to three more weeks for a zone, which only the manager can grant.

The leader may rank up to 20 finds on a *must-save list*. The suggested order then saves those first, from the top down, and as many others as it can. If that costs other finds, the app also offers a *second choice*, which saves the greatest number. Everyone with a role can download the finds as a spreadsheet, but only the crew can read the *field notes*, which say where each fossil lies.

NOTES.md says who may do what, and gives the rules that SPEC.md leaves open.

## Try it
This example works on any day, so long as you finish it before midnight UTC. You play three people in turn. To change person, choose **Sign out** from the menu under your name.

1. **Start the server** from this folder, with an empty site. It's ready when it prints `ready 8080`, and Ctrl-C stops it.

       DATA=$(mktemp -d) ADMIN_EMAIL=admin@example.com ADMIN_PASSWORD=a-password stet run

2. **Invite a manager and a leader.** Open http://127.0.0.1:8080 and sign in with that address and password. The plan says "Begin with the zones". Press **Invite the manager and the crew**, and then **Invite someone**. Invite Marta (marta@example.com) as Construction manager, and Idris (idris@example.com) as Crew leader. No mail is sent, so the server prints a link for each, which has `/reset#` in it. Open each link, enter `a-password`, and press **Set password** and then **Sign in with it**.

3. **Add a zone.** Sign in as marta@example.com, and note the date at the top of the plan. Under **Zones**, press **Add a zone**. Call it Pit, and have the machines arrive four days after that date. Its card says "In 4 days".

4. **Record three finds.** Sign in as idris@example.com. So that a weekend can't change the answers, choose **Site and calendar** from the menu under your name, tick Saturday and Sunday, and press **Save the week**. Under **Finds**, use **Record a find** for Skull (3 days), Fern (2 days) and Jaw (2 days), in that order and all in Pit. **Plan** now shows 1 on course and 2 too late. Skull has "1 day to spare", and Fern and Jaw are each "1 day too late".

5. **Adopt the suggested order.** A card says "Another order saves 1 more find", which rescues Fern and Jaw and gives up Skull. Press **Use this order**. Now 2 finds are on course, and Skull is last and "Too late to start".

6. **Ask for days.** Another card says "A delay would save more". Follow its link, **Pit, 3 days later**. The zone's screen says "3 more days would save 1 more find", and names Skull. Press **Ask for 3 more days**.

7. **Grant them.** Sign in as marta@example.com. The plan says "The crew leader is waiting for your answer." Follow that link, and press **Grant…** and then **Move the date**. The request now says "Granted 3 days". **Plan** shows all 3 finds on course, and "Next for the crew: Fern".

From there, the leader presses **Start work** when the crew begins a find, and any paleontologist presses **Mark as lifted** when it's out of the ground.

People can also join by themselves, and see nothing until an admin gives them a role. The admin is trusted. They can't move a date or change their own role, but they could give any role to a second account of theirs, and can demote or disable other admins.

## The day in an open form
The app can't know which day was meant when a press is held up by a poor signal, so it has one rule. **The day in an open form never changes by itself.** If the site's date is no longer the one that the form opened with as today, the press is stopped once, nothing is saved, and the form says what today is. The next press saves the day that's in the form, under the usual limits. That goes for starting, stopping, reopening, marking as lifted and entering a lift's days.

## What's proved
Stet's prover has shown that the server does all of this, whatever the finds, dates and calendar.

- **People keep to their jobs.** Only the manager moves a date or answers a request, and no date is set in the past. Only the crew changes finds. Only its leader orders, starts or stops the work, keeps the must-save list and the calendar, and asks for days.
- **The record stays sound.** A new order never interrupts a find. No work is recorded for a day that hasn't come, or as beginning once the machines are there. Two finds only share a day when one ends and the other begins. A request gets just one answer, and a grant gives no more than was asked for. Every change to the plan adds to a log that can't be edited. Like the point above, this also covers any kind of change that's added later.
- **The plan is true.** It shows each waiting find once, in the leader's order and on the crew's working days. A find is called saved or on course just when its last day is before its zone's date. A new working week leaves earlier days as they were.
- **The suggested order can't be bettered.** It only gives up a must-save find for one that's ranked higher, and no order that saves the same must-save finds saves more. An order that saves the greatest number is always either the present one or on offer, and each offer changes the total by as many as it says.
- **A delay saves what it's said to.** Its change in the total is right, with the crew in its best order either way. The manager's forms are sent every must-save find that a new date would rescue or give up. A zone whose date hasn't passed gets a tip just when some delay of up to 21 days would help.
- **Nobody decides on old figures.** The server refuses to adopt an order, record work, or make or answer a request if the figures that it's sent are no longer true. For work, those include today's date.
- **Field notes stay with the crew.** Nothing that the server sends to anyone else depends on them, and recording or correcting a find copies them nowhere else.
- **The spreadsheet follows the plan.** It's written from a list that has every find once, with the plan's days and outlook, and no cell begins a formula.

The proofs have limits.
- They say nothing of the page, of a call that panics, or of how long a call takes. They take Stet's store and sign-in on trust.
- A server that refused every call would pass them, so it's the tests that show that valid calls are accepted.
- They're about changes, and don't cover what an earlier release saved. A new release only checks that those rows agree with each other, and takes it that their work doesn't overlap.
- They don't cover a note that a crew member copies out or passes on, or new code in src/finds.stet or src/spreadsheet.stet that copies one. A removed note isn't wiped from the disk or from backups.
- A formula that follows a space isn't counted as one, and the file hasn't been opened in a spreadsheet program.

Two rules are checked on every change, and not proved. Only an admin sets someone else's name, and the must-save list has up to 20 finds, each once.

## What's only tested
- Everything on the page is only tested, including the example above, which find is named as next, and that a form keeps its days and sends what the person saw.
- So are the server's finer choices. These include which of several equally good orders it offers, which finds are named by an offer, a zone's screen or the list of requests, the order of tips and requests, and how the counts divide between saved, on course, too late and lost.
- So are today's date in the site's time zone, the limits on names and days, the wording of the log, and the spreadsheet's rows and cells.
- So is who can read what, apart from field notes, and what happens with an edit from an old screen, calls at the same moment, lost replies and crashes.
- The plan, both offers and each delay are also compared with a slow model that tries every order, and shares no code with them.
- The largest site, of 100 zones and 1,000 finds, is run on the built server, where each call that's timed has to take under 5 seconds.

## Working on it

    stet run --watch    # serves it at http://127.0.0.1:8081, and rebuilds it as you edit
    stet test           # runs the tests, and with --scripts tries the built server too
    stet prove          # proves the claims
    stet accept         # records the saved types, after they change
    stet release        # writes the server, with the page in it, to out/

Set ADMIN_EMAIL and ADMIN_PASSWORD for the first run, as in the example. The tests and `stet run --watch` need Node 22.15 or later.

- src/state.stet has the saved data, src/rules.stet the rules for changing it, and src/access.stet who may see and do what.
- src/planning/ is the scheduling, with no server in it. kept.stet goes down the must-save list, and best_order.stet is Moore and Hodgson's method in the time that's left, which optimality.stet proves. suggestion.stet and second_choice.stet give the two orders.
- src/survey.stet, outlook.stet, offers.stet, what_if.stet and gains.stet apply that to the site. Most other files in src/ export what a screen in site/src/ calls.
- site/src/work_presses.stet says when a press on a work form is stopped.
- share/ has what both the server and the page use, such as the words for a find's kind and verdict.
- src/planning/most_saved.stet, src/true_gain.stet and src/privacy.stet are only for proofs. The first two define what a delay truly saves.
- src/testing/ has the helpers that tests share. Its `busy_site` fills a site for screenshots.

The page uses Stet's look, data table, sortable list, dialogs, menus, toasts and combobox. The order of work and the must-save list aren't data tables, since their rows are dragged, and people, requests and activity are plain lists. The tooltips widget was left out, since nothing that matters is shown only on hover. Stet has no part for charts, so both are drawn here.

## Putting it online
Stet's pages are experimental, and `stet doc KNOWN.pages` lists their known bugs.

For a hosting service, run `stet release --verify --target x86_64-linux-gnu` and then `stet deploy docker`, which adds a Dockerfile and out/backup. Ship everything in out/, and give it these settings. `stet doc DEPLOY BACKUPS` has the rest.
- HOST=0.0.0.0 serves other machines, and PORT is 8080 by default. HOSTS lists the names that people call it by, separated by commas, such as notes.example.com or a router's nas.lan or nas.fritz.box. The server refuses any other, apart from an address or a local name such as localhost.
- STET_BEHIND_PROXY=https says that a proxy in front of it handles TLS. With no proxy, as on a local network, set it to `none`. Passwords and cookies then travel unencrypted.
- DATA is the folder that it saves in, which has to be on a disk that lasts. After the first start, set DATA_THERE=1, so that it won't start empty if that disk is missing. Back it up with `out/backup --from FOLDER --to NEW_FOLDER`, and never with cp.
- ADMIN_EMAIL and ADMIN_PASSWORD add an admin. Use an address that's yours, since its mail can reset the password. If no admin can sign in, a new address adds another.
- SMTP is the mail relay's HOST:PORT, and SMTP_LOGIN is user:password@HOST if it needs a login. MAIL_FROM is the sender's address, and SITE_URL is where a mail's links lead.
