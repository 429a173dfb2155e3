import server/scenarios { TestClient, kill, start }
import ./main { play }
import ./people { as_role }
import ./zones { add_zone, zone_as_seen }

pub fn details(name: Name, zone_id: Str, days: WorkDays) -> FindDetails {
  FindDetails { name, kind: :bone, zone_id, days, notes: "" }
}

pub fn add_find(member: TestClient, name: Name, zone_id: Str, days: WorkDays) -> Text {
  member.send(Server.finds.add(details(name, zone_id, days)))
}

pub fn change_find(member: TestClient, id: Str, change: fn(edit FindDetails)) {
  was = member.send(Server.finds.record(id)).details
  var changed = copy was
  change(edit changed)
  _ = member.send(Server.finds.update(id, Edit.of(was, changed)))
}

pub fn remove_find(member: TestClient, id: Str) {
  member.send(Server.finds.remove(Seen.of(member.send(Server.finds.record(id)))))
}

test "a find is recorded once, even if it's sent again after the server is killed" with scenarios {
  play(() => {
    pit = add_zone(as_role(:manager), "Pit", 10)
    same_call = as_role(:paleontologist).with_header("idempotency-key", "k1")
    id = add_find(same_call, "Skull", pit, 3)
    kill()
    start([])
    expect add_find(same_call, "Skull", pit, 3) == id
  })
}

test "a screen that's out of date can't undo a correction, or remove its find" with scenarios {
  play(() => {
    (pit, ann, leader) =
      (add_zone(as_role(:manager), "Pit", 10), as_role(:paleontologist), as_role(:leader))
    id = add_find(ann, "Skull", pit, 3)
    stale = ann.send(Server.finds.record(id))
    change_find(leader, id, find => { find.days = 5 })

    renaming = Edit.of(stale.details, details("Jaw", pit, 3))
    expect ann.send(Server.finds.update(id, renaming)) fails e and e.code == "changed_elsewhere"
    expect ann.send(Server.finds.remove(Seen.of(stale))) fails e and e.code == "changed_elsewhere"
    expect ann.send(Server.finds.record(id)).details == details("Skull", pit, 5)
  })
}

test "a zone can't be removed while it has finds, or be given any afterward" with scenarios {
  play(() => {
    (manager, ann) = (as_role(:manager), as_role(:paleontologist))
    pit = add_zone(manager, "Pit", 10)
    id = add_find(ann, "Skull", pit, 3)
    removing = Server.zones.remove(Seen.of(zone_as_seen(manager, pit)))
    expect manager.send(removing) fails e and e.message == "Pit has finds, so it can't be removed."

    remove_find(ann, id)
    manager.send(removing)
    expect add_find(ann, "Jaw", pit, 1) fails e and e.field == "zone_id"
  })
}
