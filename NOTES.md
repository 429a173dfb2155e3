# Notes

## Open questions
The brief is silent on these. Each says what the app does today.
- **Does a find that's too late still take the crew's time?** Yes. The forecast follows the leader's order as written, so a late find delays those after it, and the suggestion moves it to the end. Only a find whose zone the machines have already reached drops out.
- **May the date of a zone that the machines have reached be moved?** Yes, since only the manager knows whether they really came. Its finds then return to the order, and one that was lifted late may come to count as saved.
- **Do some finds matter more?** Not to the suggestion, which counts each as one. It names any find that it would give up, and the leader is free to ignore it.
- **Is there more than one site?** No. A server has one site and one crew.

## Rules that always hold
| Who | Sees | Does |
|-|-|-|
| Someone who has just joined | Nothing of the site | Waits for a role |
| Builder | The plan, zones, finds, requests and activity | Nothing |
| Construction manager | The same | Sets up the site and its zones, moves dates, answers requests |
| Paleontologist | The same, and the field notes | Records, corrects and removes finds, and marks them lifted |
| Crew leader | The same as a paleontologist | All that a paleontologist does. Orders, starts and stops the work, keeps the crew's calendar, asks for more days |
| Admin | What a builder sees, and email addresses | Invites people, gives roles, disables accounts |

1. A find counts as saved only if all its work ends before its zone's date. Ending on that date is too late.
2. Only the construction manager sets or moves a zone's date, and never to a day that has passed. Asking for days moves nothing.
3. Only the leader orders the work. No order saves more finds than the suggested one.
4. No order, suggested or not, interrupts a find that the crew has started. Only the leader can stop that work.
5. The crew works on one find at a time.
6. A find that has been started or lifted stays in its zone, and can't be removed. A zone that has finds can't be removed.
7. Only the leader asks for days or withdraws a request, and only the manager answers. A request is settled once.
8. Nobody adopts an order, asks for days or answers a request on figures that have changed since they saw them.
9. Field notes, which say exactly where a fossil lies, are only for paleontologists and their leader.
10. Nothing in the activity log is ever changed or removed.
