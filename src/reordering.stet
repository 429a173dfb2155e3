// Moving one find in a list of ids, which is the order of work or the must-save list.
import calls

pub spec fn is_moved(was: [Text], now: [Text], id: Str, before: Text?) -> Bool {
  from = was.find(id) else return false
  any to in 0..now.size {
    now[to] == id and now.get(to + 1) == before and now.without(to) == was.without(from)
  }
}

// Returns its new place.
pub fn move_before(edit order: List<Text>, id: Str, before: Text?) -> Size {
  claim if succeeds { is_moved(old order, order, id, before) }

  from = order.find(id) else fail calls.invalid("That find is no longer waiting.")
  _ = order.remove(from)
  to = (if before is some(other) { order.find(other) } else { order.size })
    else fail calls.invalid("The order has just changed. Try again.")

  order.insert(to, id)
  to
}
