// When the crew would work on each find, if it followed an order.
import ./calendar { Calendar, Day, Span }
import ./jobs { Job, Task, days_spent, is_among, saved_in }

// `free_from` is the first day that isn't taken by work that has already begun.
pub data Crew { calendar: Calendar, free_from: Day }

// `span` is the days that a find is given, which is none unless it would end in time. If it could
// still be begun at its turn, `missed` then has the days that it would have taken.
pub data Slot { task: Task, span: Span? = none, missed: Span? = none }

// Work that ends on the day that the machines come is too late.
pub fn Slot.is_saved(self) -> Bool { @span is some(work) and work.last < @task.deadline }

pub spec fn Crew.job_for(self, task: Task) -> Job {
  Job { task, room: @calendar.working_days(@free_from, task.deadline) }
}

pub fn Crew.jobs(self, order: [Task]) -> List<Job> {
  claim result == order.map(task => @job_for(task))

  // The finds of a zone share a deadline, so its days are only counted once.
  var all = List<Job>(), rooms = Map<Day, Int>()
  for task in order {
    invariant every day, room in rooms { room == @calendar.working_days(@free_from, day) }

    room = rooms.get(task.deadline) else @calendar.count_working_days(@free_from, task.deadline)
    rooms[task.deadline] = room
    all.push(Job { task, room })
  }

  all
}

// How many finds an order saves. `schedule` shows that this is what its dates say.
pub spec fn Crew.saves(self, order: [Task]) -> Int {
  saved_in(order.map(task => @job_for(task))).size
}

pub spec fn Crew.saved_ids(self, order: [Task]) -> [Text] {
  saved_in(order.map(task => @job_for(task))).map(job => job.task.id)
}

pub spec fn Crew.saves_all(self, order: [Task], required: [Job]) -> Bool {
  is_among(required, saved_in(order.map(task => @job_for(task))))
}

// Whether it saves every required job, and no other order of the same tasks that does so saves
// more.
pub spec fn Crew.is_best(self, order: [Task], required: [Job]) -> Bool {
  @saves_all(order, required) and every rival: [Task] {
    if is_permutation(rival, order) and @saves_all(rival, required) {
      @saves(rival) <= @saves(order)
    }
  }
}

// How many working days go by before the last task in `order` has its turn.
spec fn Crew.days_before_turn(self, order: [Task]) -> Int {
  if order.is_empty() { return 0 }
  days_spent(order[..order.size - 1].map(task => @job_for(task)))
}

// Whether the last task in `order` has its turn before the machines come.
pub spec fn Crew.reaches(self, order: [Task]) -> Bool {
  order.last() is some(task) and @days_before_turn(order) < @job_for(task).room
}

// Whether these are just the days of the last task in `order`, if the crew is never idle.
pub spec fn Crew.is_turn(self, order: [Task], first: Int, last: Int) -> Bool {
  task = order.last() else return false
  days = @days_before_turn(order)
  @free_from <= first <= last
    and first < task.deadline
    and @calendar.is_working(first)
    and @calendar.is_working(last)
    and @calendar.working_days(@free_from, first) == days
    and @calendar.working_days(@free_from, last + 1) == days + task.days
}

pub fn Crew.schedule(self, order: [Task]) -> List<Slot> {
  claim result.map(slot => slot.task) == order
  claim result.count(slot => slot.is_saved()) == @saves(order)
  claim result.filter(slot => slot.is_saved()).map(slot => slot.task.id) == @saved_ids(order)
  claim every i, slot in result {
    match slot.span else slot.missed {
      some(turn) => @is_turn(order[..i + 1], turn.first, turn.last)
      none => not @reaches(order[..i + 1])
    }
  }

  claim every slot in result {
    if slot.missed is some(turn) { slot.span is none and turn.last >= slot.task.deadline }
  }

  // The crew is given no day in a zone that the machines have reached.
  claim every slot in result {
    if slot.span is some(work) { work.last < slot.task.deadline }
  }

  // Each find gets all of its days, and none of them is taken from work that began earlier.
  claim every slot in result {
    if slot.span is some(work) {
      @calendar.working_days(work.first, work.last + 1) == slot.task.days
    }
  }

  claim every j, slot in result {
    every i in 0..j {
      if result[i].span is some(earlier) and slot.span is some(work) { earlier.last < work.first }
    }
  }

  var slots = List<Slot>(), next_day = @free_from
  spec all_jobs = order.map(task => @job_for(task))
  for at, task in order {
    invariant every slot in slots {
      if slot.span is some(work) { work.last < next_day }
    }

    invariant @calendar.working_days(@free_from, next_day) == days_spent(all_jobs[..at])
    invariant slots.count(slot => slot.is_saved()) == saved_in(all_jobs[..at]).size
    invariant slots.filter(slot => slot.is_saved()).map(slot => slot.task.id)
      == saved_in(all_jobs[..at]).map(job => job.task.id)

    first = @calendar.next_working_day(next_day)
    prove @days_before_turn(order[..at + 1]) == days_spent(all_jobs[..at])
    proof calendar.days_add_up(@calendar, @free_from, next_day, first)
    proof ends_in_time_if_it_fits(self, first, task.deadline)
    if first >= task.deadline {
      slots.push(Slot { task })
      continue
    }

    span = @calendar.span(first, task.days)
    proof calendar.days_add_up(@calendar, @free_from, first, span.last + 1)
    proof ends_in_time_if_it_fits(self, span.last, task.deadline)
    prove @is_turn(order[..at + 1], span.first, span.last)  // This saves a long search.
    if span.last >= task.deadline {
      slots.push(Slot { task, missed: span })
      continue
    }

    slots.push(Slot { task, span })
    next_day = span.last + 1
  }

  slots
}

// Comparing dates gives the same answer as comparing counts of working days.
proof fn ends_in_time_if_it_fits(crew: Crew, last: Day, deadline: Int) {
  require crew.free_from <= last and crew.calendar.is_working(last)

  spec needed = crew.calendar.working_days(crew.free_from, last + 1)
  claim (last < deadline) == (needed <= crew.calendar.working_days(crew.free_from, deadline))
}
