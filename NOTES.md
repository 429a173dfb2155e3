# Notes

## Rules that always hold
| Who | Sees | Does |
|-|-|-|
| Someone who has just joined | Nothing of the site | Waits for a role |
| Builder | The plan, the must-save list, zones, finds, requests and activity | Nothing |
| Construction manager | The same | Sets up the site and its zones, moves dates, answers requests |
| Paleontologist | The same, and the field notes | Records, corrects and removes finds, and marks them lifted |
| Crew leader | The same as a paleontologist | All that a paleontologist does. Orders, starts and stops the work, enters or corrects a lift's days, keeps the must-save list and the crew's calendar, asks for more days and withdraws a request |
| Admin | What a builder sees, and email addresses | Invites people, gives roles, disables accounts |

1. **Roles.** Nobody sees or does more than this table gives them.
2. **A zone's date.** A find counts as saved only if all its work ends before its zone's date, so ending on that date is too late. No work begins from that date on, and no waiting find is given a day on or after it. The date is never set to a day that has passed, and only the manager moves it.
3. **One crew.** The crew works on one find at a time, and no order, suggested or not, interrupts a find that it has started. Two pieces of work share only a day on which one ends and the other begins, and none is recorded for a day that hasn't come. Marking a find as lifted keeps the day on which it was started.
4. **Removing.** While a find is started or lifted, it stays in its zone and can't be removed. Nor can a find that's on the must-save list, or a zone that has finds.
5. **The must-save list.** It has up to 20 finds, each once, and changing it moves no work and no date. A find can be added at any stage, goes last, and stays listed when it's started, lifted or lost. Going down the list, a waiting find is *kept* if some order saves it together with all those kept above it.
6. **The two offers.** Whenever some order saves more finds than the present one, an order that saves the greatest number is on offer. Each offer names what it rescues and gives up against the present order, and says how the total changes. Between unlisted finds that are alike, it keeps the one that the leader put first.
   - The *best order* saves every kept find, and no order that does so saves more. So it never gives up a listed find for unlisted or lower ones, though the total may fall. It's suggested when the present order misses a kept find or saves fewer.
   - The *second choice* saves the greatest number, and is offered when that's more than both the present and the best order save. Going down the list, it saves each waiting find that some order of that number saves together with the listed finds that it saves above. It names every kept find that it misses.
7. **What a date would do.** A delay or a new date is judged by the best order with it and without it. It's never credited or blamed for a find that has been lifted, while a started one counts. If it rescues or gives up a listed find, that's said first, and all that it rescues and gives up is named. Otherwise trading one find for another counts as nothing. What it would do in the present order is shown too, if that names other finds.
8. **Requests.** A request is for 1 to 21 days, and a zone has one open at a time. It's settled once, and never vanishes without an outcome. Moving or removing its zone closes it unanswered. A grant gives at least a day and no more than was asked for, and doesn't reorder the work.
9. **Figures that have changed.** Nobody adopts an order, starts, finishes or stops a find, enters a lift's days, asks for days or answers a request on figures that have changed since they saw them. For a grant, those include what the days that are given would do. For work on a find, they include its own zone's date but no other's, and the day that the form took for today. The day in an open form never changes by itself.
10. **Field notes.** They say exactly where a fossil lies, so they're only for paleontologists and their leader. They're removed with their find.
11. **The log.** Every change to the plan is in the activity log, and nothing there is ever changed or removed. A new entry calls a zone by the name that it has at that moment.
12. **The spreadsheet.** Everyone with a role can download it, which changes nothing, not even the log.
    - It has every find once, with the days and outlook that the plan gives it at that moment. The rows follow the headings in the order that the finds were recorded, whatever the table on the screen shows.
    - It's a CSV file that's named for the site's date, as in finds-2027-03-10.csv. Its columns are Find, Kind, Zone, Machines arrive, Days (the estimate), Stage, First day, Last day, Outlook, Must-save rank (from 1), Recorded by and Field notes. The notes are in full for the crew, and empty for anyone else. A lost find's stage is Waiting. Dates look like 2027-03-10, and a cell with nothing to show is empty.
    - No cell runs as a formula. Such text gets an apostrophe in front, and so does most that a spreadsheet program would change as a number or a date, such as 007 or 3/4. A formula also gets one after a line break, comma, semicolon or tab inside a cell, as in a list of "- clay" and "- sand", since a program that's set to another separator would start a cell there.

## Other rules
### The site and its calendar
- A server has one site. Changes of role aren't in the activity log.
- Zones have different names, and dates up to five years ahead. A find takes 1 to 250 days.
- Today is the date in the site's time zone, which is UTC until the manager chooses one. It counts as a whole day until midnight, so in the evening a find with no days to spare is still on course.
- Work is counted in whole working days, Monday to Friday unless the leader changes that. A new week applies from the site's date when it's saved, even if a new time zone has put that back, and earlier days keep the week that they had. Days to spare are working days, while lateness and delays are calendar days.
- Days off can be added for up to 31 days at a time, from 30 days ago to five years ahead.
- The manager may move a date that has passed, since only they know whether the machines really came. The zone's waiting finds then return to the order. A lifted find's verdict follows the date too, so one that was lifted late counts as saved if that's moved past its last day.

### The order and the work
- A new find goes last in the order. One that returns to it goes behind all that the leader has placed, if the order has been changed since it left.
- A waiting find gets days only if, begun at its turn, it would end before its zone's date. Otherwise it keeps its place, takes none of the crew's time and is never named as next. It says how many days too late it would be, or "too late to start" if its turn would come on or after that date.
- The plan shows the must-save list with each find's outlook in the present order. For a waiting or lost one that isn't kept, it says that no order can save it, or else that it gives way to finds above it. A listed find is marked wherever the plan, a delay or a request names it.
- The leader can start any waiting find, in or out of turn, and it then keeps all its days, however late. Stopping one, or reopening one that was lifted, asks how many days it still needs.
- A started find's end is counted from its first day, skipping any day off, even one that was added afterward. Once that has passed, it's taken to end on the next working day, which may be today.
- The day on which a find is lifted is spent. If the next is started that day, its estimate counts from the following one.
- Work can be recorded late, with its real days, if it began within the last 365. The started find has every day from its first on, so that can't be before an earlier lift's last day.
- The leader can enter both days of a lift for a find that's lifted, waiting or lost, but not for the started one. That changes neither its estimate nor its zone. The log gives the days, and any that they replace.
- If a new day makes the plan's next find too late while its form is open, the form stays open, and the card behind it says that the find is no longer next. If another find becomes next on the day that the form was opened, the form closes and nothing is saved.

### Delays and requests
- A zone's chart gives each delay's change in the total, which may be negative, and marks the delays that rescue a listed find. If a delay rescues a find that the same screen shows as on course, it explains that the best order would otherwise give that find up.
- A zone's tip is for the shortest delay that rescues a listed find, or if there's none, for the shortest that saves more. Tips of the first kind come first, and within each kind the shortest do. The plan shows the first four, and a zone's screen opens on its tip's delay.
- While the manager chooses a date, or how many days to grant, the form says what that would do, and gives each find's zone. If the total and the listed finds would stay as they are, it says "At best, the crew would save the same number of finds." It says nothing of the date that the zone already has, and no choice is refused for what it costs.
- The leader can ask for days up to and including the zone's date, even if they'd rescue nothing.
- The requests screen lists the open ones by their zones' dates, and the latest 100 that were settled. Each of those keeps the names and the must-save marks that the leader saw when asking, even of finds that have since been lifted or taken off the list.
