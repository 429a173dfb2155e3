import ./kept { keep }
import ./samples { FewJobs, Small, crew_free_on, drawn_jobs, every_order, ids, jobs_of, task }

test "an order that already saves the most is left as it is" {
  expect ids(gentlest_best_order(jobs_of([(2, 9), (1, 5), (3, 2)]))) == "0 1 2"
}

test "a long find that the leader saves isn't traded for a short one, if that gains nothing" {
  order = jobs_of([(1, 9), (3, 4), (2, 4), (1, 1)])
  expect ids(best_order(order)) == "3 2 0 1"
  expect ids(gentlest_best_order(order)) == "3 1 0 2"
}

test "a saved find is only given up if no best order keeps them all" (drawn: FewJobs) {
  order = drawn_jobs(drawn)
  (saved, suggested) = (saved_by(order), saved_by(gentlest_best_order(order)))
  could_keep_all = every_order(order)
    .map(rival => saved_by(rival))
    .any(rival => rival.size >= suggested.size and saved.all(job => rival.has(job)))
  expect saved.all(job => suggested.has(job)) == could_keep_all
}

test "with a list too, a saved find is only given up if no best order keeps them all" (
  drawn: FewJobs,
  listed: Small,
) {
  order = drawn_jobs(drawn)
  kept = keep(order.reversed()[..listed % (order.size + 1)])
  (saved, suggested) = (saved_by(order), saved_by(gentlest_best_order(order, kept)))
  rivals = every_order(order).map(it => saved_by(it)).filter(it => kept.all(job => it.has(job)))
  expect kept.all(job => suggested.has(job)) and suggested.size == rivals.map(it => it.size).max()

  could_keep_all = rivals.any(it => it.size == suggested.size and saved.all(job => it.has(job)))
  expect saved.all(job => suggested.has(job)) == could_keep_all
}

test "a weekend leaves no room, however far off it puts a date" {
  order = [task("fern", 1, 12), task("skull", 2, 8)]
  expect suggest(crew_free_on(4), order).map(it => it.id) == ["skull", "fern"]
  expect suggest(crew_free_on(5), order) == order
}
