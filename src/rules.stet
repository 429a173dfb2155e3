// The rules that every change has to follow, whichever mutation, job or sign-up made it. If one is
// broken, nothing is saved. Each `proved require` shows that no mutation ever breaks its rule.
//
// These name the roles themselves, and don't ask access.stet, so a slip there can't loosen them.
part of state

pub State is saved_state.Stored {
  keeps_members = true
  keeps_jobs = true
  staff_role = Role.admin.rank()  // An export that takes `Staff` is only for admins.

  fn rules(before: State, after: State, edit tx: saved_state.Tx) {
    // A new table won't compile until it's listed here.
    State { names, zones } = after
    is_manager = tx.role == Role.manager.rank()

    only_own_name = names.all_changes(before.names, (member_id, _, _) => member_id == tx.user_id)
    tx.guard_rule(
      "only an admin can set someone else's name",
      only_own_name or tx.role == Role.admin.rank(),
    )

    kept_zones = tx.keeps_rule(
      "only the construction manager changes a zone or its date",
      zones.all_changes(before.zones, (_, _, _) => is_manager),
    )
    proved require kept_zones

    today = before.today(tx.now)
    kept_dates = tx.keeps_rule(
      "a zone is never given a date that has passed",
      zones.all_new_values(before.zones, zone => zone.arrival, arrival => arrival >= today),
    )
    proved require kept_dates
  }
}
