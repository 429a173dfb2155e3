// The site as it stands today, in the terms that planning/ works with.
import time { Date }
import server/backend { User }
import ./access
import ./planning/calendar { Calendar, Day, Span }
import ./planning/forecast { Crew }
import ./planning/jobs { Job, Task, is_among }
import ./planning/kept { keep, kept_of }
import ./state { Find, MustSave, State, Weekday, Zone }

pub data Survey {
  today: Date,
  calendar: Calendar,
  zones: Map<Text, Zone>,
  finds: Map<Text, Find>,
  order: List<Text>,
  must_save: MustSave,
}

pub fn Survey.new(db: State, user: User, now: Moment) -> Survey {
  // The planning is given just what's saved.
  claim if succeeds { result.today == db.today(now) and result.order == db.order }
  claim if succeeds {
    every id: Text {
      result.zones.get(id) == db.zones.row(id) and result.finds.get(id) == db.finds.row(id)
    }
  }

  claim if succeeds { result.must_save == db.must_save }
  claim if succeeds { result.calendar.past_weeks == db.past_weeks }
  claim if succeeds {
    every weekday: Weekday {
      result.calendar.weekdays.has(weekday) == db.workdays.has(weekday)
    }
  }

  claim if succeeds {
    every day: Date {
      result.calendar.days_off.has(day.day_number()) == (db.days_off.row(day) is not none)
    }
  }

  days_off = access.days_off(db, user).map((day, _) => Int(day.day_number()))
  Survey {
    today: db.today(now),
    calendar: Calendar {
      weekdays: db.workdays.map(day => Int(day)),
      past_weeks: db.past_weeks,
      days_off: Set.of(days_off),
    },
    zones: access.zones(db, user),
    finds: access.finds(db, user),
    order: db.order,
    must_save: db.must_save,
  }
}

pub fn Survey.zone_of(self, find: Find) -> read Zone {
  @zones.get(find.zone_id) else panic("every find's zone exists")
}

// Whether this is a find that's waiting and that the machines haven't reached, with its own days
// and its zone's date.
pub spec fn Survey.is_task(self, task: Task) -> Bool {
  find = @finds.get(task.id) else return false
  zone = @zones.get(find.zone_id) else return false
  find.stage is :waiting
    and @today < zone.arrival
    and task.days == find.days
    and task.deadline == zone.arrival.day_number()
}

// Whether the crew could be given this order. It has no find that has been started, so no order
// can move one.
pub spec fn Survey.is_workable(self, order: [Task]) -> Bool {
  order.all_distinct(task => task.id) and every task in order { @is_task(task) }
}

// Where the leader put a find. One that they haven't placed comes after all that they have.
pub spec fn Survey.place_of(self, id: Str) -> Int { @order.find(id) else @order.size }

// Whether this leaves out no find that could still be saved.
pub spec fn Survey.is_complete(self, order: [Task]) -> Bool {
  every id, find in @finds {
    if find.stage is :waiting and @zones.get(find.zone_id) is some(zone) and @today < zone.arrival {
      order.has(Task { id, days: find.days, deadline: zone.arrival.day_number() })
    }
  }
}

// Whether this is the queue, whoever worked it out.
pub spec fn Survey.is_queue(self, order: [Task]) -> Bool {
  @is_workable(order) and @is_complete(order) and every j in 0..order.size {
    every i in 0..j { @place_of(order[i].id) <= @place_of(order[j].id) }
  }
}

// The finds that are waiting and that the machines haven't reached, in the leader's order.
pub fn Survey.queue(self) -> List<Task> {
  claim @is_queue(result)
  claim every _, find in @finds { @zones.has(find.zone_id) }

  var tasks = List<Task>()
  for id, find in @finds {
    arrival = @zone_of(find).arrival
    if find.stage is :waiting and @today < arrival {
      tasks.push(Task { id, days: find.days, deadline: arrival.day_number() })
    }
  }

  places = @places()
  tasks.sorted_by(task => places.get(task.id) else @order.size)
}

fn Survey.places(self) -> Map<Text, Int> {
  claim every id: Text { result.get(id) == @order.find(id) }

  var places = Map<Text, Int>()
  for place, id in @order {
    if not places.has(id) { places[id] = place }
  }

  places
}

// The listed finds that are waiting, from the top down, with their ids.
pub spec fn Survey.listed_finds(self) -> [(Text, Find)] { waiting_among(@finds, @must_save) }

pub spec fn waiting_among(finds: Map<Text, Find>, ids: [Text]) -> [(Text, Find)] {
  claim result.size <= ids.size

  id = ids.last() else return []
  earlier = waiting_among(finds, ids[..ids.size - 1])
  if finds.get(id) is some(find) and find.stage is :waiting {
    earlier + [(id, find)]
  } else {
    earlier
  }
}

spec fn Survey.deadline_of(self, find: Find) -> Day {
  zone = @zones.get(find.zone_id) else return 0
  zone.arrival.day_number()
}

pub spec fn Survey.listed_jobs(self, crew: Crew) -> [Job] {
  @listed_finds()
    .map(it => crew.job_for(Task { id: it.0, days: it.1.days, deadline: @deadline_of(it.1) }))
}

// Their tasks. Any that the machines have reached are among them, and have no room.
pub fn Survey.listed(self) -> List<Task> {
  claim result
    == @listed_finds().map(it => Task { id: it.0, days: it.1.days, deadline: @deadline_of(it.1) })

  var tasks = List<Task>()
  for at, id in @must_save {
    invariant tasks == waiting_among(@finds, @must_save[..at])
      .map(it => Task { id: it.0, days: it.1.days, deadline: @deadline_of(it.1) })

    find = @finds.get(id) else panic("every listed find exists")
    if find.stage is :waiting {
      tasks.push(Task { id, days: find.days, deadline: @zone_of(find).arrival.day_number() })
    }
  }

  tasks
}

// Those of them that the best order saves.
pub fn Survey.kept(self) -> List<Job> {
  claim result == kept_of(@listed_jobs(@crew()))

  keep(@crew().jobs(@listed()))
}

// The crew, and the first day that an order may use.
pub fn Survey.crew(self) -> Crew {
  claim identical(result.calendar, @calendar)

  // No order is given a day that has been spent, or that a started find still needs.
  claim result.free_from >= @first_unspent_day(@today)
  claim every _, find in @finds {
    if find.stage is :started(since) { @work_in_hand(since, find.days).last < result.free_from }
  }

  // Nor is the crew kept a day longer than that.
  claim result.free_from == @first_unspent_day(@today) or any _, find in @finds {
    find.stage is :started(since) and @work_in_hand(since, find.days).last + 1 == result.free_from
  }

  var free_from: Day = @first_unspent_day(@today)
  for _, find in @finds {
    if find.stage is :started(since) {
      free_from = max(free_from, @work_in_hand(since, find.days).last + 1)
    }
  }

  Crew { calendar: @calendar, free_from }
}

// The days that a started find's estimate gives it. They may all have passed.
fn Survey.estimated_work(self, since: Date, days: Int) -> Span {
  claim @calendar.is_working(result.last)
  claim @calendar.working_days(@first_unspent_day(since), result.last + 1) == days

  @calendar.span(@first_unspent_day(since), days)
}

// Whether a started find would be done before `day`. It needs all the days of its estimate, and if
// it has overrun that, just one more working day.
pub spec fn Survey.is_done_before(self, since: Date, days: Int, day: Int) -> Bool {
  @calendar.working_days(@first_unspent_day(since), day) >= days
    and @calendar.working_days(@today.day_number(), day) >= 1
}

pub spec fn Survey.is_done_on(self, since: Date, days: Int, day: Int) -> Bool {
  @is_done_before(since, days, day + 1) and not @is_done_before(since, days, day)
}

// Whether a find has been begun, and its work ends before `day`.
pub spec fn Survey.ends_before(self, find: Find, day: Int) -> Bool {
  match find.stage {
    :waiting => false
    :started(since) => @is_done_before(since, find.days, day)
    :lifted(dates) => dates.last.day_number() < day
  }
}

pub spec fn Survey.is_begun_in_time(self, find: Find) -> Bool {
  @zones.get(find.zone_id) is some(zone) and @ends_before(find, zone.arrival.day_number())
}

// How many finds are saved whatever the order.
pub spec fn Survey.begun_in_time(self) -> Int {
  @finds.values().count(find => @is_begun_in_time(find))
}

// How many of those are still in the ground.
pub spec fn Survey.started_in_time(self) -> Int {
  @finds.values().count(find => find.stage is :started(_) and @is_begun_in_time(find))
}

pub fn Survey.work_in_hand(self, since: Date, days: Int) -> Span {
  claim result.first == since.day_number()
  claim every day: Day { (result.last < day) == @is_done_before(since, days, day) }

  // It always keeps today, and all the days of its estimate.
  claim result.last >= @today.day_number()
  claim @calendar.working_days(since.day_number(), result.last + 1) >= days

  estimated = @estimated_work(since, days)
  last = max(estimated.last, @calendar.next_working_day(@today.day_number()))
  Span { first: since.day_number(), last }
}

pub fn Survey.is_overrunning(self) -> Bool {
  @finds.any((_, find) => {
    find.stage is :started(since) and @estimated_work(since, find.days).last < @today.day_number()
  })
}

// The day on which a find was lifted counts as spent on it, even if the next was begun that day.
pub fn Survey.first_unspent_day(self, from: Date) -> Day {
  claim result >= from.day_number()
  claim every _, find in @finds {
    if find.stage is :lifted(dates) { dates.last.day_number() < result }
  }

  claim result == from.day_number() or any _, find in @finds {
    find.stage is :lifted(dates) and dates.last.day_number() + 1 == result
  }

  last_lift = @last_lift() else return from.day_number()
  max(from.day_number(), last_lift.day_number() + 1)
}

pub fn Survey.last_lift(self) -> Date? {
  claim every _, find in @finds {
    if find.stage is :lifted(dates) { result is some(day) and dates.last <= day }
  }

  claim if result is some(day) {
    any _, find in @finds { find.stage is :lifted(dates) and dates.last == day }
  }

  var latest: Date? = none
  for _, find in @finds {
    if find.stage is :lifted(dates) { latest = max(latest else dates.last, dates.last) }
  }

  latest
}

// Any two orders of all the waiting finds have the same tasks.
pub proof fn has_same_tasks(site: Survey, one: [Task], other: [Task]) {
  require site.is_workable(one) and site.is_complete(one)
  require site.is_workable(other) and site.is_complete(other)
  claim is_permutation(one, other)

  prove every task in one { other.has(task) }
}

pub proof fn reordering_loses_nothing(site: Survey, queue: [Task], other: [Task]) {
  require site.is_workable(queue) and site.is_complete(queue) and is_permutation(other, queue)
  claim site.is_workable(other) and site.is_complete(other)
}

// Once an order of all the waiting finds has been saved, it's the queue.
pub proof fn follows_saved_order(site: Survey, saved: [Task], queue: [Task]) {
  require site.is_workable(saved) and site.is_complete(saved) and site.is_queue(queue)
  require site.order == saved.map(task => task.id)
  claim queue == saved

  has_same_tasks(site, queue, saved)
  prove every i, task in saved { site.place_of(task.id) == i }
}

// ## The must-save list

pub proof fn listed_once_each(site: Survey) {
  claim site.listed_finds().all_distinct(it => it.0)
  claim every it in site.listed_finds() {
    site.must_save.has(it.0) and site.finds.get(it.0) == it.1 and it.1.stage is :waiting
  }

  claim every id in site.must_save {
    if site.finds.get(id) is some(find) and find.stage is :waiting {
      site.listed_finds().has((id, find))
    }
  }

  waiting_once_each(site.finds, site.must_save)
}

proof fn waiting_once_each(finds: Map<Text, Find>, ids: [Text]) {
  require ids.all_distinct(id => id)

  spec waiting = waiting_among(finds, ids)
  claim waiting.all_distinct(it => it.0)
  claim every it in waiting {
    ids.has(it.0) and finds.get(it.0) == it.1 and it.1.stage is :waiting
  }

  claim every id in ids {
    if finds.get(id) is some(find) and find.stage is :waiting { waiting.has((id, find)) }
  }

  if not ids.is_empty() { waiting_once_each(finds, ids[..ids.size - 1]) }
}

// A kept find has room, so the machines haven't reached it.
pub proof fn kept_are_queued(site: Survey, crew: Crew, queue: [Task]) {
  require site.is_workable(queue) and site.is_complete(queue)
  require crew.free_from >= site.today.day_number()
  require every _, find in site.finds { site.zones.has(find.zone_id) }

  spec (listed, queued) = (site.listed_jobs(crew), queue.map(task => crew.job_for(task)))
  claim listed.all_distinct(job => job.task.id)
  claim every job in listed { job.room == 0 or queued.has(job) }
  claim is_among(kept_of(listed), queued)

  listed_once_each(site)
  prove every job in listed { job.room == 0 or queue.has(job.task) }
  prove every job in kept_of(listed) { listed.has(job) and job.room > 0 } by {
    jobs.fitting_job_has_room(kept_of(listed), job)
  }

  kept.distinct_are_among(kept_of(listed), listed, queued)
}
