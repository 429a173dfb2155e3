# Reviews

## 9 January 2027, of commit 582d5e6
Three bugs were found, and only the first is likely to cost a find. In each case below, today is Wednesday 10 March 2027 and the crew has always worked seven days a week.

### Bugs, worst first
**1. The leader starts or stops work on a zone's date that has since been moved, with no warning.**
- Input: Ramp's date is 20 March and Cut's is 30 March. The order is Skull (Ramp, 5 days), then Rib (Cut, 18 days). Skull's own screen says "On course, 5 days to spare", and the leader presses Start work there. The manager then moves Ramp to 12 March, which makes Skull too late and puts Rib on course. The leader presses Start.
- Right answer: the press is stopped once, as it is if Skull's estimate changes in that time. By rule 8, nobody starts or stops a find on figures that have changed since they saw them, and this one decides whether the find can be saved.
- What it did: Skull was started, 3 days too late, and Rib became too late as well. The plan went from one find on course to none, and no suggestion may interrupt Skull. Only the dimmed screen behind the form had changed.
- Stopping does the same. Ramp's date is 12 March, the order is Rib (Cut, 10 days), then Skull, and Skull was started today. The plan calls it "3 days too late", and the leader presses Stop work. The manager moves Ramp to 20 March, so both are on course. "Put it back" went through at the first press, and left Skull too late.

**2. The activity log can name the wrong zone for a request that's declined or withdrawn.**
- Input: the leader asks for 5 days for Ramp. The manager renames Ramp to Old ramp and Cut to Ramp, and then declines the request, whose card says Old ramp.
- Right answer: "declined the request for Old ramp". The log's other entries use the name that a zone has at that moment, and a grant here says "moved the date for Old ramp".
- What it did: it logged "declined the request for Ramp", just after "renamed Cut to Ramp". That's now a zone that nobody asked about, and the log can't be corrected. Withdrawing does the same.

**3. A new working week doesn't apply on the day it's saved, if a time zone has just put the date back.**
- Input: it's 09:00 UTC, the site has no time zone yet, and Skull (Ramp, 2 days) is waiting. The leader saves Monday to Friday. The manager chooses Pacific/Honolulu, where it's still Tuesday 9 March. The leader unticks Tuesday and saves. A site in the Americas that's set up in the evening has the same change of date.
- Right answer: Skull has 10 to 11 March, since "a new week applies from the day it's saved". It does get those days if the leader's first save is left out.
- What it did: Skull has 9 to 10 March, with a day too many to spare, and is next for the crew today. This only affects that one day.

### For the owner to decide
Each of these was seen, and may well be meant.
- **"The same number of finds" can be followed by another total.** Skull is lifted today, and Ramp's date is 13 March. For 10 March, the manager's form says "At best, the crew would save the same number of finds." Once that's saved, the plan goes from 1 saved to 1 lost. A later date likewise turns Lifted late into Saved. Rule 11 leaves lifted finds out on purpose, but the form doesn't say so, and the spreadsheet's report changes with it.
- **Escape throws away typed field notes,** in both forms for a find, without asking. A click beside the form doesn't.
- **A removed find's field notes stay on the server's disk.** Nobody is sent them again, but they could still be read in the data folder after a restart.
- **The spreadsheet changes lists in the notes.** A line "- clay" becomes "'- clay", as NOTES.md says, though the ticket asks for notes in full and only allows an apostrophe in front.
- **A name or a note of " =1+1", with a space first, gets no apostrophe.** There's no spreadsheet program here, so it's unknown whether one that trims spaces would run it. "3 Mar" and "MAR12" get none either, and may be read as dates.
- The open question in NOTES.md stands: outside the crew, the Field notes column is empty.

### What was tried, and was right
- On the built server, 400 random sites were compared with a separate model that tries every choice of finds. That covered the queue, both offers, ties between like finds, each delay's gain, the delay that a zone's screen opens on, and the spreadsheet's days, outlooks and ranks.
- 28 odd names and notes went through the spreadsheet. It was the same after 200 finds from eight callers at once and a kill.
- The largest site was filled with 80-letter names, 250-day finds, days off, a one-day week, a full list and 100 open requests. The slowest call took 1.1 s. The plan with 1,000 finds also opens in Chromium.
- On the page: double presses, lost and repeated calls, going offline in the manager's forms and for a download, two edits of one find, a restart with a form open, midnight in Kathmandu, searching and filtering, bad addresses and numbers, and joining or inviting with an address that's taken.
