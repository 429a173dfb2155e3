# Notes

## Open questions
There are none.

## Rules that always hold
| Who | Sees | Does |
|-|-|-|
| Someone who has just joined | Nothing of the site | Waits for a role |
| Builder | The plan, the must-save list, zones, finds, requests and activity | Nothing |
| Construction manager | The same | Sets up the site and its zones, moves dates, answers requests |
| Paleontologist | The same, and the field notes | Records, corrects and removes finds, and marks them lifted |
| Crew leader | The same as a paleontologist | All that a paleontologist does. Orders, starts and stops the work, enters or corrects a lift's days, keeps the must-save list and the crew's calendar, asks for more days |
| Admin | What a builder sees, and email addresses | Invites people, gives roles, disables accounts |

1. A find counts as saved only if all its work ends before its zone's date. Ending on that date is too late, and no work begins from that date on. No waiting find is given a day on or after it.
2. Only the construction manager sets or moves a zone's date, and never to a day that has passed. Asking for days moves nothing.
3. Only the leader orders the work. Whenever some order saves more finds than the present one, an order that saves the greatest number is on offer.
4. No order, suggested or not, interrupts a find that the crew has started. Only the leader can stop that work.
5. The crew works on one find at a time. Two pieces of work share only a day on which one ends and the other begins, and none is recorded for a day that hasn't come. Marking a find as lifted keeps the day on which it was started, and only the leader changes a lift's days.
6. While a find is started or lifted, it stays in its zone and can't be removed. A zone that has finds can't be removed.
7. Only the leader asks for days or withdraws a request, and only the manager answers. A request is settled once, and never vanishes without an outcome. A grant gives at least a day, and no more than was asked for.
8. Nobody adopts an order, starts, finishes or stops a find, enters a lift's days, asks for days or answers a request on figures that have changed since they saw them. For work on a find, those include its own zone's date and the day that the form took for today, but no other zone's date. The day in an open form never changes by itself.
9. Field notes, which say exactly where a fossil lies, are only for paleontologists and their leader. They're removed with their find. In anyone else's spreadsheet, their cells are empty.
10. Every change to the plan is in the activity log, and nothing there is ever changed or removed. A new entry calls a zone by the name that it has at that moment.
11. No delay or new date is credited or blamed for a find that has been lifted. A started find still counts.
12. Only the leader changes the must-save list, and that moves no work and no date. It has up to 20 finds, each once. A listed find stays listed when it's started, lifted or lost, and can't be removed.
13. Going down the list, a waiting find is *kept* if some order saves it together with all those kept above it. The *best order* saves every kept find, and no order that does so saves more. So it never gives up a listed find for the sake of unlisted or lower ones. The *second choice* saves the greatest number. Going down the list, it saves each waiting find that some order of that number saves together with the listed finds that it saves above.
14. The spreadsheet of finds has every find once, with the days and outlook that the plan gives it at that moment.
15. Downloading the spreadsheet changes nothing, not even the activity log, and none of its cells runs as a formula.

## Other rules
- A server has one site and one crew.
- The admin is trusted. They can give any role to a second account of their own, and changes of role aren't in the activity log.
- Work is counted in whole working days, Monday to Friday unless the leader changes that. A new week applies from the site's date when it's saved, even if a new time zone has put that back, and earlier days keep the week that they had. Days to spare are working days, while lateness and delays are calendar days.
- Today is the date in the site's time zone, which is UTC until the manager chooses one. It counts as a whole day until midnight, so in the evening a find with no days to spare is still on course.
- The manager may move a date that has passed, since only they know whether the machines really came. The zone's waiting finds then return to the order.
- A lifted find's verdict follows its zone's date, so one that was lifted late counts as saved if that's moved past its last day.
- The day on which a find is lifted is spent. If the next is started that day, its estimate counts from the following one.
- A started find's end is counted from its first day, skipping any day off, even one that was added afterward. Once that has passed, it's taken to end on the next working day, which may be today.
- A start or a finish can be recorded late, with its real day. That can't be in the future or overlap an earlier lift by more than its last day, and a start has to be before the zone's date and within the last year.
- If a new day makes the plan's next find too late while its form is open, the form stays open, and the card behind it says that the find is no longer next.
- The leader can enter both days of a lift, for a find that's lifted, waiting or lost, but not for the started one. The first has to be before the zone's date and within the last 365 days, and the started find has every day from its own first on. The estimate and zone stay as they are. The activity log gives the days, and any that they replace.
- The leader can start any waiting find before its zone's date, in or out of turn, and it then keeps all its days, however late. Stopping one, or reopening one that was lifted, asks how many days it still needs.
- A waiting find gets days only if, begun at its turn, it would end before its zone's date. Otherwise it keeps its place, takes none of the crew's time and is never named as next. It says how many days too late it would be, or "too late to start" if its turn would come on or after that date.
- A new find goes last in the order. One that returns to it goes behind all that the leader has placed, if the order has been changed since it left.
- A find can be put on the must-save list at any stage, and goes last. The plan shows the list with each find's outlook in the present order. For a waiting or lost one that isn't kept, it says that no order can save it, or else that it gives way to finds above it. A listed find is marked wherever the plan, a delay or a request names it.
- The best order is suggested when the present one misses a kept find or saves fewer. It says what it rescues and gives up, and how the total changes, which may be a fall. Between unlisted finds that are alike, it keeps the one that the leader put first. The leader is free to ignore it.
- If some order saves more than both the present and the best one, an order that saves the greatest number is the second choice. Between unlisted finds that are alike, it too keeps the one that the leader put first. It names what it rescues and gives up against the present order, and every kept find that it misses.
- A delay or a new date is judged by the best order with it and without it. If it rescues or gives up a listed find, that's said first, and all that it rescues and gives up is named. Otherwise trading one find for another counts as nothing. What it would do in the present order is shown too, if that differs.
- A zone's chart gives each delay's change in the total, which may be negative, and marks the delays that rescue a listed find. If a delay rescues a find that the same screen shows as on course, it explains that the best order would otherwise give that find up.
- A zone's tip is for the shortest delay that rescues a listed find, or if there's none, for the shortest that saves more. Tips of the first kind come first, and within each kind the shortest do. The zone's screen opens on its tip's delay.
- While the manager chooses a date, or how many days to grant, the form names the finds that this rescues and gives up at best, and in the present order if those aren't the same finds. Each has its zone. If the total and the listed finds would stay as they are, it says "At best, the crew would save the same number of finds." It says nothing of the date that the zone already has. No choice is refused for what it costs, but by rule 8 a grant is stopped once if that has changed since it was shown.
- The leader can ask for 1 to 21 days, up to and including the zone's date, even if they'd rescue nothing. A zone has one open request at a time.
- The manager may grant fewer days than were asked for. A grant doesn't reorder the work. Moving or removing a zone closes its open request unanswered.
- The requests screen shows the latest 100 that were settled. Each keeps the names and the must-save marks that the leader saw when asking, even of finds that have since been lifted or taken off the list.
- Zones have different names, and dates up to five years ahead. A find takes 1 to 250 days.
- Days off can be added for up to 31 days at a time, from 30 days ago to five years ahead.
- Everyone who sees the Finds screen can download its spreadsheet, a CSV file that's named for the site's date, as in finds-2027-03-10.csv. After the headings it has a row for each find, in the order that they were recorded, whatever the table shows.
- Its columns are Find, Kind, Zone, Machines arrive, Days (the estimate), Stage, First day, Last day, Outlook, Must-save rank (from 1), Recorded by and Field notes (in full). A lost find's stage is Waiting. The days are its work as done, under way or planned in the present order. Dates look like 2027-03-10, and a cell with nothing to show is empty.
- Text that a spreadsheet program would run as a formula gets an apostrophe in front, and so does most that it would change as a number or a date, such as 007 or 3/4. That also goes for such a formula after a line break, comma, semicolon or tab inside a cell, as in a list of "- clay" and "- sand", since a program that's set to another separator would start a cell there.
