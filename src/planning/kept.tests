import ./jobs { saved_by }
import ./samples { FewJobs, drawn_jobs, every_order, ids, jobs_of }

test "a find is kept just when some order saves it with all those kept above it" (drawn: FewJobs) {
  listed = drawn_jobs(drawn)
  var choices = every_order(listed).map(order => saved_by(order)), expected = List<Job>()
  for job in listed {
    if not choices.any(saved => saved.has(job)) { continue }
    choices.retain(saved => saved.has(job))
    expected.push(job)
  }

  expect keep(listed) == expected
}

test "a find that gives way doesn't hold back those below it" {
  expect ids(keep(jobs_of([(5, 6), (3, 6), (9, 6), (1, 6)]))) == "0 3"
}

test "a kept find takes days from an earlier date, if it has to be begun by then" {
  expect [0, 1, 3, 8, 9].map(room => room_beside(jobs_of([(6, 8)]), room)) == [0, 1, 2, 2, 3]
}
