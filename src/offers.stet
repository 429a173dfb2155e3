// The two orders that the leader may be offered in place of the present one.
import calls { Seen }
import ../share/differences { Difference, Mention }
import ./outlook {
  Outlook, difference_between, is_between, is_on_course, is_queued, is_safe, is_true_to, mention_of,
  outlooks, shows_all, shows_order,
}
import ./planning/forecast { Crew }
import ./planning/jobs { Job, Task }
import ./planning/kept { keeping_respects_list, respects_list, respects_list_for_its_total }
import ./planning/second_choice { second_choice_order }
import ./planning/suggestion { suggest }
import ./survey { Survey }

pub type Choice =
  | best    // It saves every kept find, and as many others as it can. The page calls it suggested.
  | second  // It saves the greatest number, at the cost of a kept find.

// What the leader decides on. `difference` is from the present order, which may miss kept finds
// too. So `misses` names all the kept finds that this order doesn't save.
pub data Terms { choice: Choice, order: List<Text>, difference: Difference, misses: List<Mention> }

// `queue` is for a preview. It isn't among the terms, so its days may change without stopping the
// leader.
pub data Offer { terms: Terms, queue: List<Outlook> }

// ## What's claimed of them

// Whether just the right orders are offered, each once. `present` is the queue as it's shown.
pub spec fn are_true_offers(site: Survey, present: [Outlook], shown: [Offer]) -> Bool {
  best = shown.first_where(offer => offer.terms.choice is :best)
  second = shown.first_where(offer => offer.terms.choice is :second)
  to_beat = max(present.count(is_safe), best?.queue.count(is_safe) else 0)
  is_true_best(site, present, best)
    and is_true_second(site, present, to_beat, second)
    and shown.all_distinct(offer => offer.terms.choice)
}

// The order that's offered, or the present one if none is, saves every kept find, and no order that
// does so saves more. It only gives up a listed find for one that's above it.
spec fn is_true_best(site: Survey, present: [Outlook], offered: Offer?) -> Bool {
  (crew, queue, kept) = (site.crew(), site.queue(), site.kept())
  best = suggest(crew, queue, kept)
  shown = offered?.queue else present
  shows_order(crew, best, shown)
    and (every find in shown { is_true_to(site, find) })
    and crew.is_best(best, kept)
    and respects_list(best.map(task => crew.job_for(task)), site.listed_jobs(crew))
    and shown.count(is_safe) == crew.saves(best)
    and (offered is none) == crew.is_best(queue, kept)
    and if offered is some(offer) { has_true_terms(offer, :best, best, present) }
}

// No order saves more than the second choice, which is only offered if it beats both the present
// order and the best one. It only gives up a listed find for that total, or for one above it.
spec fn is_true_second(site: Survey, present: [Outlook], to_beat: Int, offered: Offer?) -> Bool {
  (crew, queue) = (site.crew(), site.queue())
  offer = offered else return none_saves_more(crew, queue, to_beat)
  second = second_choice_order(crew, queue, site.listed_jobs(crew))
  shows_order(crew, second, offer.queue)
    and (every find in offer.queue { is_true_to(site, find) })
    and to_beat < offer.queue.count(is_safe)
    and none_saves_more(crew, queue, offer.queue.count(is_safe))
    and respects_list_for_its_total(second.map(task => crew.job_for(task)), site.listed_jobs(crew))
    and has_true_terms(offer, :second, second, present)
}

spec fn none_saves_more(crew: Crew, queue: [Task], most: Int) -> Bool {
  every rival: [Task] {
    if is_permutation(rival, queue) { crew.saves(rival) <= most }
  }
}

// Whether an offer is for this order, and changes the total by as many as it says.
spec fn has_true_terms(offer: Offer, choice: Choice, order: [Task], present: [Outlook]) -> Bool {
  offer.terms.choice == choice
    and offer.terms.order == order.map(task => task.id)
    and offer.terms.difference.gain() == offer.queue.count(is_safe) - present.count(is_safe)
}

// ## Making them

// Whether `queue` has every find that could still be saved, and `finds` shows every find.
spec fn covers_site(site: Survey, queue: [Task], finds: [Outlook]) -> Bool {
  (every _, find in site.finds { site.zones.has(find.zone_id) })
    and site.is_workable(queue)
    and site.is_complete(queue)
    and shows_all(site, finds)
    and finds.count(is_on_course) == finds.filter(is_queued).count(is_safe) + site.started_in_time()
}

// Whether they're in the present order. This is a condition of the claims, and isn't required,
// since every proof that passes through here would then have to suppose that its calls return.
spec fn is_present(site: Survey, queue: [Task], finds: [Outlook]) -> Bool {
  shown = finds.filter(is_queued)
  queue == site.queue()
    and shows_order(site.crew(), queue, shown)
    and shown.count(is_safe) == site.crew().saves(queue)
}

// Gives those that are on offer, with the best order first.
pub fn all(site: Survey, queue: [Task], present: [Outlook]) -> List<Offer> {
  proved require covers_site(site, queue, present)
  claim if is_present(site, queue, present) {
    are_true_offers(site, present.filter(is_queued), result)
  }

  kept = site.kept()
  best = best_offer(site, queue, present)
  to_beat = max(saved_from_queue(present), best?.queue.count(is_safe) else 0)
  second = if kept.is_empty() { none } else { second_offer(site, queue, present, kept, to_beat) }
  var found = List<Offer>()
  if take best is some(offer) { found.push(offer) }
  if take second is some(offer) { found.push(offer) }
  found
}

fn best_offer(site: Survey, queue: [Task], present: [Outlook]) -> Offer? {
  proved require covers_site(site, queue, present)
  spec shown = present.filter(is_queued)
  claim if is_present(site, queue, present) { is_true_best(site, shown, result) }

  // With nothing kept, it saves the greatest number, so there's no second choice.
  claim if is_present(site, queue, present) and site.kept().is_empty() {
    none_saves_more(site.crew(), queue, (result?.queue else shown).count(is_safe))
  }

  (crew, kept) = (site.crew(), site.kept())
  proof survey.kept_are_queued(site, crew, queue)
  best = suggest(crew, queue, kept)
  proof survey.reordering_loses_nothing(site, queue, best)
  proof keeping_respects_list(best.map(task => crew.job_for(task)), site.listed_jobs(crew))
  proof none_beats_the_best_of_all(crew, queue, best, kept)
  if best == queue { return none }

  finds = outlooks(site, best)
  proof queue_is_as_ordered(site, crew, best, finds)
  Offer(:best, present, finds, kept)
}

fn second_offer(
  site: Survey,
  queue: [Task],
  present: [Outlook],
  kept: [Job],
  to_beat: Int,
) -> Offer? {
  proved require covers_site(site, queue, present)
  claim if is_present(site, queue, present) {
    is_true_second(site, present.filter(is_queued), to_beat, result)
  }

  crew = site.crew()
  proof survey.kept_are_queued(site, crew, queue)
  listed = crew.jobs(site.listed())
  prove listed == site.listed_jobs(crew)
  second = second_choice_order(crew, queue, listed)
  proof survey.reordering_loses_nothing(site, queue, second)
  proof none_beats_the_best_of_all(crew, queue, second, [])
  finds = outlooks(site, second)
  proof queue_is_as_ordered(site, crew, second, finds)
  if saved_from_queue(finds) > to_beat { Offer(:second, present, finds, kept) } else { none }
}

fn saved_from_queue(finds: [Outlook]) -> Int {
  claim result == finds.filter(is_queued).count(is_safe)

  finds.count(find => is_queued(find) and is_safe(find))
}

// `present` and `offered` have every find's outlook in each order.
fn Offer.new(choice: Choice, present: [Outlook], offered: [Outlook], kept: [Job]) -> Offer {
  proved require present.all_distinct(find => find.id) and offered.all_distinct(find => find.id)
  claim result.terms.choice == choice and result.queue == offered.filter(is_queued)
  claim result.terms.order == result.queue.map(find => find.id)
  claim is_between(result.terms.difference, present, offered)
  claim result.terms.difference.gain() == offered.count(is_on_course) - present.count(is_on_course)

  queue = offered.filter(is_queued)
  misses =
    offered.filter(find => not is_on_course(find) and kept.any(job => job.task.id == find.id))
  terms = Terms {
    choice,
    order: queue.map(find => find.id),
    difference: difference_between(present, offered),
    misses: misses.map(mention_of),
  }

  Offer { terms, queue }
}

proof fn none_beats_the_best_of_all(crew: Crew, queue: [Task], best: [Task], required: [Job]) {
  require is_permutation(best, queue) and crew.is_best(best, required)
  claim if required.is_empty() { none_saves_more(crew, queue, crew.saves(best)) }

  if required.is_empty() {
    prove every rival: [Task] { crew.saves_all(rival, required) }
  }
}

proof fn queue_is_as_ordered(site: Survey, crew: Crew, order: [Task], finds: [Outlook]) {
  spec queue = finds.filter(is_queued)

  require shows_all(site, finds) and shows_order(crew, order, queue)

  claim every find in queue { is_true_to(site, find) }
  claim queue.map(find => find.id) == order.map(task => task.id)
}

// ## Taking one up

// Gives the terms that the leader saw, and fails unless they're among those on offer.
pub fn as_seen(latest: [Offer], seen: Seen<Terms>) -> Terms {
  claim if succeeds {
    result == seen.value and latest.any(offer => offer.terms == result)
  }

  // If only the other choice is left, the leader is told that the offer has changed.
  offer = latest.first_where(it => it.terms.choice == seen.value.choice)
    else latest.first()
    else fail calls.invalid("The present order now saves as many as any other.")

  message = "The suggestion has changed since you saw it. Look again."
  seen.check_unchanged(offer.terms, message: message)
  offer.terms
}

pub spec fn order_for(site: Survey, choice: Choice) -> [Task] {
  match choice {
    :best => suggest(site.crew(), site.queue(), site.kept())
    :second => second_choice_order(site.crew(), site.queue(), site.listed_jobs(site.crew()))
  }
}
