# Reviews
Each review is of the commit that it names. Bugs 1 to 4 have since been fixed, and so has the old day that an out-of-date screen offered. The question about the spreadsheet's field notes is settled.

## 9 January 2027, of commit 582d5e6
Three bugs were found, and only the first is likely to cost a find. In each case below, today is Wednesday 10 March 2027 and the crew has always worked seven days a week.

### Bugs, worst first
**1. The leader starts or stops work on a zone's date that has since been moved, with no warning.**
- Input: Ramp's date is 20 March and Cut's is 30 March. The order is Skull (Ramp, 5 days), then Rib (Cut, 18 days). Skull's own screen says "On course, 5 days to spare", and the leader presses Start work there. The manager then moves Ramp to 12 March, which makes Skull too late and puts Rib on course. The leader presses Start.
- Right answer: the press is stopped once, as it is if Skull's estimate changes in that time. By rule 8, nobody starts or stops a find on figures that have changed since they saw them, and this one decides whether the find can be saved.
- What it did: Skull was started, 3 days too late, and Rib became too late as well. The plan went from one find on course to none, and no suggestion may interrupt Skull. Only the dimmed screen behind the form had changed.
- Stopping does the same. Ramp's date is 12 March, the order is Rib (Cut, 10 days), then Skull, and Skull was started today. The plan calls it "3 days too late", and the leader presses Stop work. The manager moves Ramp to 20 March, so both are on course. "Put it back" went through at the first press, and left Skull too late.

**2. The activity log can name the wrong zone for a request that's declined or withdrawn.**
- Input: the leader asks for 5 days for Ramp. The manager renames Ramp to Old ramp and Cut to Ramp, and then declines the request, whose card says Old ramp.
- Right answer: "declined the request for Old ramp". The log's other entries use the name that a zone has at that moment, and a grant here says "moved the date for Old ramp".
- What it did: it logged "declined the request for Ramp", just after "renamed Cut to Ramp". That's now a zone that nobody asked about, and the log can't be corrected. Withdrawing does the same.

**3. A new working week doesn't apply on the day it's saved, if a time zone has just put the date back.**
- Input: it's 09:00 UTC, the site has no time zone yet, and Skull (Ramp, 2 days) is waiting. The leader saves Monday to Friday. The manager chooses Pacific/Honolulu, where it's still Tuesday 9 March. The leader unticks Tuesday and saves. A site in the Americas that's set up in the evening has the same change of date.
- Right answer: Skull has 10 to 11 March, since "a new week applies from the day it's saved". It does get those days if the leader's first save is left out.
- What it did: Skull has 9 to 10 March, with a day too many to spare, and is next for the crew today. This only affects that one day.

### For the owner to decide
Each of these was seen, and may well be meant.
- **"The same number of finds" can be followed by another total.** Skull is lifted today, and Ramp's date is 13 March. For 10 March, the manager's form says "At best, the crew would save the same number of finds." Once that's saved, the plan goes from 1 saved to 1 lost. A later date likewise turns Lifted late into Saved. Rule 11 leaves lifted finds out on purpose, but the form doesn't say so, and the spreadsheet's report changes with it.
- **Escape throws away typed field notes,** in both forms for a find, without asking. A click beside the form doesn't.
- **A removed find's field notes stay on the server's disk.** Nobody is sent them again, but they could still be read in the data folder after a restart.
- **The spreadsheet changes lists in the notes.** A line "- clay" becomes "'- clay", as NOTES.md says, though the ticket asks for notes in full and only allows an apostrophe in front.
- **A name or a note of " =1+1", with a space first, gets no apostrophe.** There's no spreadsheet program here, so it's unknown whether one that trims spaces would run it. "3 Mar" and "MAR12" get none either, and may be read as dates.
- The open question in NOTES.md stands: outside the crew, the Field notes column is empty.

### What was tried, and was right
- On the built server, 400 random sites were compared with a separate model that tries every choice of finds. That covered the queue, both offers, ties between like finds, each delay's gain, the delay that a zone's screen opens on, and the spreadsheet's days, outlooks and ranks.
- 28 odd names and notes went through the spreadsheet. It was the same after 200 finds from eight callers at once and a kill.
- The largest site was filled with 80-letter names, 250-day finds, days off, a one-day week, a full list and 100 open requests. The slowest call took 1.1 s. The plan with 1,000 finds also opens in Chromium.
- On the page: double presses, lost and repeated calls, going offline in the manager's forms and for a download, two edits of one find, a restart with a form open, midnight in Kathmandu, searching and filtering, bad addresses and numbers, and joining or inviting with an address that's taken.

## 9 January 2027, a second review, of commit 265ce6d
This one looked where the first didn't, and found one more bug. The code hasn't changed, so the three above are still open. As there, the crew has always worked seven days a week, and the dates are in March 2027.

### The bug
**4. A lift that's tried again the next day is recorded for the wrong day, so a saved find counts as lost.**
- Input: Ramp's date is 12 March, and Skull (2 days) was started on 10 March. On 11 March a paleontologist with no signal presses Mark as lifted. The form has 11 March, and they press Save. It says "The server can't be reached. Please try again." They put the phone away, and press Save again the next morning, when there's a signal.
- Right answer: Skull is lifted on 11 March and Saved, since that's the form that they sent and were asked to send again. Or else the press is stopped once, as rule 8 has it for other figures. It is Saved if they type that same date by hand.
- What it did: the date in the open form turned into 12 March by itself, with no mark, and with "Please try again" still under it. The press went through, Skull became Lifted late, and the log says "marked Skull as lifted on Mar 12". Only the leader can correct the days, and nobody can correct the log.
- Start work does the same on a find's own screen. With Ramp's date at 13 March, a 3-day find whose start on 10 March was tried again the next morning was started from 11 March, and went from on course to too late.
- Both were seen in scenes. The lift was also seen in Chromium on the built server, where a change of time zone moved the day on.

### For the owner to decide
Each of these was seen, and may well be meant.
- **A screen that's out of date offers an old day as today.** Ramp's date is 13 March, and Skull takes 3 days. The leader's phone last had the plan on 10 March, and wakes on 11 March with no signal. It says that it couldn't be brought up to date, and Start work offers 10 March. If the signal returns just after the press, that's saved, and the plan calls Skull on course though it can't end in time. Mark as lifted likewise recorded a lift of 12 March as 10 March, and Saved.
- **The second choice is called "the suggested order" once it's adopted.** The page says "The crew now follows the suggested order", while its card suggests another. The log says "adopted the suggested order, to save 3 more finds", just as it would for the best order, so it doesn't show that a must-save find was given up. A test expects those words in the log.
- **Searching the time zones for "GMT+10" gives only Etc/GMT+10, which is ten hours behind UTC.** A manager in Brisbane who chooses it has yesterday's date for 20 hours of each day, and so a day too many to spare. The form doesn't show what time it is there.
- **Days off are only logged as "changed the crew's calendar",** with no days or reason, even when they make a find too late.
- **A paleontologist can remove a lost find,** which takes it out of the plan's Lost count and the report. That's logged, but not that it had been lost.
- **The browser's Back button throws away typed field notes** in Chromium without asking, as Escape does.
- **An 80-letter name with no spaces** makes the plan, and that find's or zone's screen, up to 670 pixels wide on a phone of 360.

### What was tried, and was right
- Data from the first release (d8337a3) opened in this one with its sessions, finds, notes, requests and log, and its open request could be granted. The server refused to start on a journal that was cut short, missing or in use. A full or failing disk gave an error and saved nothing.
- Two admins demoted each other at the same moment 150 times, and one was always left. A restart didn't give a demoted or disabled first admin their rights back, or make a member an admin by their address.
- 6,000 random steps on the built server, with dates from year 0 to 9999 and control characters in names, gave no server error. Each of 145 adopted offers rescued and gave up just the finds that it named. The log's 2,073 entries paged in order with no repeats.
- With 100 zones, 1,000 finds and 100 open requests, 23 Chromium tabs followed the plan and the requests at once. The plan still came in under 0.2 s.
- After a crew member signed out or was disabled, neither Back nor a builder's sign-in in the same tab showed any saved or typed notes.
- On the page: dragging while someone else reorders, a zone's card moving while its form is open, a session ending with a form filled in, sending a new find again after lost replies, removing or stopping a find that has just changed, and browsers in four other languages and two far time zones.

`stet release` passed. `stet deploy docker` doesn't run in this copy of Stet, so backing up and restoring weren't tried.
