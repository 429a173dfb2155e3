// How many more finds a delay would save. This gives the counts that what_if.stet's lists add up
// to, but is quick enough to try every length of delay for every zone.
import time { Date }
import ./outlook { Outlook, outlooks }
import ./planning/best_order { best_order }
import ./planning/forecast { Crew }
import ./planning/jobs { Job, Task, saved_by }
import ./survey { Survey }
import ./what_if { later }

// What doesn't depend on the delay. `waiting` has each job with its zone's id, and includes those
// that the machines have reached, which have no room until their date is moved.
pub type Gains { crew: Crew, waiting: List<(Text, Job)>, begun: List<Outlook>, baseline: Int }

pub fn Gains.new(site: Survey) -> Gains {
  crew = site.crew()
  finds = outlooks(site, [])
  waiting = finds.filter(find => find.stage is :waiting)

  // Only the count matters, so the jobs go without ids, which makes them quick to copy.
  jobs = crew.jobs(waiting.map(find => Task {
    id: "",
    days: find.days,
    deadline: find.arrival.day_number(),
  }))

  Gains {
    crew,
    waiting: List.filled_by(jobs.size, i => (waiting[i].zone_id, jobs[i])),
    begun: finds.filter(find => find.stage is not :waiting),
    baseline: saved_by(best_order(jobs)).size,
  }
}

// One for each delay from 1 day up to `max_days`. `arrival` is the zone's present date.
pub fn Gains.of_each_delay(self, zone_id: Str, arrival: Date, max_days: Size) -> List<Int> {
  List.filled_by(max_days, i => @of_delay(zone_id, arrival, i + 1))
}

// The fewest days that save anything more, and how many more they save.
pub fn Gains.of_shortest_delay(self, zone_id: Str, arrival: Date, max_days: Size) -> (Int, Int)? {
  if @of_delay(zone_id, arrival, max_days) == 0 { return none }

  // A longer delay never saves fewer, so this can search by halves.
  days = List
      .filled_by(max_days, i => i + 1)
      .partition_point(tried => @of_delay(zone_id, arrival, tried) == 0)
    + 1
  (days, @of_delay(zone_id, arrival, days))
}

fn Gains.of_delay(self, zone_id: Str, arrival: Date, days: Int) -> Int {
  until = later(arrival, days)
  room = @crew.calendar.count_working_days(@crew.free_from, until.day_number())
  jobs = @waiting.map(((zone, job)) => if zone == zone_id { Job { ..job, room } } else { job })
  finished_in_time = @begun.count(find => {
    find.zone_id == zone_id and find.work is some(work) and arrival <= work.last < until
  })

  saved_by(best_order(jobs)).size - @baseline + finished_in_time
}
