import tasks
import test_tabs { css }
import server/scenarios { TestClient }
import ./account { signed_in }
import ./finds { add_find, remove_find }
import ./main { play }
import ./people { as_role }
import ./plan { order_of, small_dig }

with scenarios, test_tabs

pub fn list_finds(leader: TestClient, ids: [Text]) {
  for id in ids { leader.send(Server.must_save.add(id)) }
}

test "each change to the list is logged with its find, and moves no work" {
  play(() => {
    dig = small_dig()
    list_finds(dig.leader, [dig.jaw, dig.fish, dig.fern])
    dig.leader.send(Server.must_save.move(dig.fern, dig.jaw))
    dig.leader.send(Server.must_save.move(dig.jaw, none))
    dig.leader.send(Server.must_save.remove(dig.fish))
    expect order_of(dig.leader) == ["Skull", "Fern", "Jaw", "Fish"]
    expect dig.manager.open_tab("/activity").texts(css(".sentence"))[..4] == [
      "leader took Fish off the must-save list.",
      "leader moved Jaw to place 3 on the must-save list.",
      "leader moved Fern to place 1 on the must-save list.",
      "leader added Fern to the must-save list.",
    ]
  })
}

test "nobody but the leader can change the list" {
  play(() => {
    dig = small_dig()
    list_finds(dig.leader, [dig.skull, dig.jaw])
    others = [as_role(:paleontologist), copy dig.manager, as_role(:builder), signed_in("admin")]
    for member in others {
      expect member.send(Server.must_save.add(dig.fish)) fails e and e.kind is :forbidden
      expect member.send(Server.must_save.move(dig.skull, none)) fails e and e.kind is :forbidden
      expect member.send(Server.must_save.remove(dig.jaw)) fails e and e.kind is :forbidden
    }
  })
}

test "the list has up to 20 finds, and none of them twice" {
  play(() => {
    dig = small_dig()
    list_finds(dig.leader, [dig.skull])
    expect list_finds(dig.leader, [dig.skull]) fails e
      and e.message == "Skull is already on the must-save list."

    for number in 2..=20 {
      list_finds(dig.leader, [add_find(dig.leader, "Shell {number}", dig.pit, 1)])
    }

    expect list_finds(dig.leader, [dig.jaw]) fails e
      and e.message == "The must-save list can have up to 20 finds."

    dig.leader.send(Server.must_save.remove(dig.skull))
    list_finds(dig.leader, [dig.jaw])
  })
}

test "a find that isn't listed can't be moved, taken off, or given as another's place" {
  play(() => {
    dig = small_dig()
    list_finds(dig.leader, [dig.skull])
    for call in [Server.must_save.move(dig.jaw, none), Server.must_save.remove(dig.jaw)] {
      expect dig.leader.send(call) fails e and e.message == "Jaw isn't on the must-save list."
    }

    expect dig.leader.send(Server.must_save.move(dig.skull, each(dig.jaw, dig.skull))) fails e
      and e.message == "The order has just changed. Try again."
  })
}

test "a listed find can't be removed until it's off the list" {
  play(() => {
    (dig, ann) = (small_dig(), as_role(:paleontologist))
    list_finds(dig.leader, [dig.jaw])
    for member in [copy ann, copy dig.leader] {
      expect remove_find(member, dig.jaw) fails e
        and e.message == "Jaw is on the must-save list, so it can't be removed."
    }

    dig.leader.send(Server.must_save.remove(dig.jaw))
    remove_find(ann, dig.jaw)
    expect order_of(ann) == ["Skull", "Fern", "Fish"]
  })
}

test "of listing a find twice and removing it at the same moment, just one counts" {
  play(() => {
    (dig, ann) = (small_dig(), as_role(:paleontologist))
    record = ann.send(Server.finds.one(dig.jaw)).record else panic("she's in the crew")
    simulate(only: [], () => {
      replies = tasks.map_index(3, i => match i {
        0 => ann.post_call(Server.finds.remove(calls.Seen.of(record)))
        else => dig.leader.post_call(Server.must_save.add(dig.jaw))
      })

      expect replies.count(reply => reply.status() == 200) == 1
      expect replies.all(reply => reply.status() < 500)
      expect order_of(ann).has("Jaw") == (replies[0].status() != 200)
    })
  })
}
