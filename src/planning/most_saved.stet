// The most that can be saved along with the kept jobs, defined by trying every choice of the
// others. Claims about delays are stated with this, so that they don't depend on how an order is
// found. Nothing here is built.
import ./jobs { Job, fits, is_among }
import ./kept { kept_of }

pub spec fn most_with(kept: [Job], others: [Job]) -> Int {
  kept.size + best_choice(kept, others).size
}

pub spec fn best_choice(kept: [Job], others: [Job]) -> [Job] {
  claim is_among(result, others) and if fits(kept) { fits(kept + result) }
  decreases others.size

  last = others.last() else return []
  rest = others[..others.size - 1]
  left_out = best_choice(kept, rest)
  if not fits(kept + [last]) { return left_out }
  taken = [last] + best_choice(kept + [last], rest)
  if taken.size > left_out.size { taken } else { left_out }
}
