import ./calendar { Calendar }
import ./jobs { saved_by }
import ./samples { FewJobs, Small, every_order, ids, jobs_of }

test "a listed find that costs another is passed over, and doesn't hold back those below it" {
  all = jobs_of([(5, 8), (3, 8), (3, 8), (2, 8), (2, 8), (2, 8), (1, 8)])
  expect ids(affordable(all, all[..3])) == "1"
}

test "a listed find that the machines have reached is passed over" {
  listed = jobs_of([(1, 0), (2, 4)])
  expect ids(affordable(listed[1..], listed)) == "1"
}

// There are only two dates, so that finds are often alike.
test "it saves the greatest number, the listed finds that it can, and the first of those alike" (
  drawn: FewJobs,
  count: Small,
) {
  all = jobs_of(drawn.map(((days, room)) => (days % 4 + 1, 4 + room % 2 * 3)))
  listed = all.reversed()[..count % (all.size + 1)]
  var choices = every_order(all).map(order => saved_by(order))
  greatest = choices.map(it => it.size).max()
  choices.retain(it => it.size == greatest)
  for job in listed {
    if choices.any(it => it.has(job)) { choices.retain(it => it.has(job)) }
  }

  crew = Crew { calendar: Calendar { weekdays: [1, 2, 3, 4, 5, 6, 7] }, free_from: 0 }
  saved = saved_by(crew.jobs(second_choice_order(crew, all.map(job => job.task), listed)))
  expect saved.size == greatest and listed.all(job => saved.has(job) == choices[0].has(job))
  for at, job in all[..all.size - listed.size] {
    alike = all[..at].filter(it => (it.task.days, it.room) == (job.task.days, job.room))
    expect not saved.has(job) or alike.all(it => saved.has(it))
  }
}
