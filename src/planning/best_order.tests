import ./jobs { others_than, saved_by }
import ./kept { keep }
import ./samples { FewJobs, Small, drawn_jobs, every_order, ids, jobs_of }

test "it saves as many as trying every order does" (drawn: FewJobs) {
  all = drawn_jobs(drawn)
  expect saved_by(best_order(all)).size == every_order(all).map(it => saved_by(it).size).max()
}

test "it saves the kept finds, and as many as any order that does" (drawn: FewJobs, listed: Small) {
  all = drawn_jobs(drawn)
  kept = keep(all[..listed % (all.size + 1)])
  saved = saved_by(best_order(others_than(all, kept), kept))
  rivals = every_order(all).map(it => saved_by(it)).filter(it => kept.all(job => it.has(job)))
  expect kept.all(job => saved.has(job)) and saved.size == rivals.map(it => it.size).max()
}

test "a kept find needn't go first" {
  all = jobs_of([(6, 8), (2, 3), (1, 3), (1, 3)])
  expect ids(best_order(all[1..], required: all[..1])) == "2 3 0 1"
}

test "it gives up one long find for two short ones, where the earliest date first would not" {
  expect ids(best_order(jobs_of([(4, 4), (2, 5), (2, 5)]))) == "1 2 0"
}

test "of two finds that are alike, it keeps the one that the leader put first" {
  expect ids(best_order(jobs_of([(3, 4), (3, 4)]))) == "0 1"
}
