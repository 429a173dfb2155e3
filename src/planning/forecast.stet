// When the crew would work on each find, if it followed an order.
import ./calendar { Calendar, Day, Span }
import ./jobs { Job, Task, on_time, total_days }

// `free_from` is the first day that isn't taken by work that has already begun.
pub data Crew { calendar: Calendar, free_from: Day }

pub data Slot { task: Task, span: Span }

// Work that ends on the day that the machines come is too late.
pub fn Slot.is_saved(self) -> Bool { @span.last < @task.deadline }

pub spec fn Crew.job_for(self, task: Task) -> Job {
  Job { task, room: @calendar.working_days(@free_from, task.deadline) }
}

pub fn Crew.jobs(self, order: [Task]) -> List<Job> {
  claim result == order.map(task => @job_for(task))

  order.map(task => Job { task, room: @calendar.count_working_days(@free_from, task.deadline) })
}

// How many finds an order saves. `schedule` shows that this is what its dates say.
pub spec fn Crew.saves(self, order: [Task]) -> Int {
  on_time(order.map(task => @job_for(task))).size
}

// Whether no other order of the same tasks saves more.
pub spec fn Crew.is_best(self, order: [Task]) -> Bool {
  every rival: [Task] {
    if is_permutation(rival, order) { @saves(rival) <= @saves(order) }
  }
}

// Whether these are just the days of the last task in `order`, if the crew is never idle.
pub spec fn Crew.is_turn(self, order: [Task], first: Int, last: Int) -> Bool {
  task = order.last() else return false
  days = order.sum(it => it.days)
  @free_from <= first <= last
    and @calendar.is_working(first)
    and @calendar.is_working(last)
    and @calendar.working_days(@free_from, first) == days - task.days
    and @calendar.working_days(@free_from, last + 1) == days
}

pub fn Crew.schedule(self, order: [Task]) -> List<Slot> {
  claim result.map(slot => slot.task) == order
  claim result.count(slot => slot.is_saved()) == @saves(order)
  claim every i, slot in result { @is_turn(order[..i + 1], slot.span.first, slot.span.last) }

  // The crew is never sent into a zone that the machines have reached.
  claim every slot in result { slot.span.first < slot.task.deadline }

  // Each find gets all of its days, and none of them is taken from work that began earlier.
  claim every slot in result {
    @calendar.working_days(slot.span.first, slot.span.last + 1) == slot.task.days
  }

  claim every slot in result { @free_from <= slot.span.first <= slot.span.last }
  claim every i in 1..result.size { result[i - 1].span.last < result[i].span.first }

  var slots = List<Slot>(), next_day = @free_from
  spec all_jobs = order.map(task => @job_for(task))
  for at, task in order {
    invariant every slot in slots { slot.span.last < next_day }
    invariant @calendar.working_days(@free_from, next_day) == total_days(all_jobs[..at])
    invariant slots.count(slot => slot.is_saved()) == on_time(all_jobs[..at]).size

    span = @calendar.span(next_day, task.days)
    proof calendar.days_add_up(@calendar, @free_from, next_day, span.first)
    proof calendar.days_add_up(@calendar, @free_from, next_day, span.last + 1)
    proof ends_in_time_if_it_fits(self, span.last, task.deadline)
    slots.push(Slot { task, span })
    next_day = span.last + 1
  }

  slots
}

// Comparing dates gives the same answer as comparing counts of working days.
proof fn ends_in_time_if_it_fits(crew: Crew, last: Day, deadline: Int) {
  require crew.free_from <= last and crew.calendar.is_working(last)

  spec needed = crew.calendar.working_days(crew.free_from, last + 1)
  claim (last < deadline) == (needed <= crew.calendar.working_days(crew.free_from, deadline))
}
