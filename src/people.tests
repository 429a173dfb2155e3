import test_tabs { open_tab }
import server/scenarios { anonymous, becomes_true, checkpoint }
import ./main { play }
import ./people
import ./reset
import ./testing/accounts { id_of, invited, join_by_form, mailed_code, signed_in }

test "an admin invites a leader, makes them a builder, and disables them"
    with scenarios, test_tabs {
  play(() => {
    (office, since) = (signed_in("admin").open_tab("/people"), checkpoint())
    office.click("Invite someone")
    office.type("Their name", "ann")
    office.type("Their email", "ann@example.com")
    office.type("Their role", "leader")
    office.click("Invite")
    anonymous().send(Server.reset.set_password(mailed_code("ann", since), "a-password"))

    ann = signed_in("ann")
    expect ann.send(Server.account.me()).role is :leader
    office.click("Change ann@example.com")
    office.click("Builder")
    expect ann.send(Server.account.me()).role is :builder
    office.click("Change ann@example.com")
    office.click("Disable")
    expect ann.send(Server.account.me()) fails e and e.kind is :signed_out
  })
}

test "someone who joins sees nothing until an admin gives them a role" with scenarios, test_tabs {
  play(() => {
    (admin, tab) = (signed_in("admin"), open_tab("/zones"))
    join_by_form(tab, "ann")
    expect tab.is_visible("You've joined. Ask the site's admin to give you a role.")
    admin.send(Server.people.set_role(id_of(admin, "ann"), :builder))
    expect becomes_true(1m, () => tab.is_visible("No zones yet"))
  })
}

test "only an admin gives roles, and never to themselves" with scenarios {
  play(() => {
    (admin, (ann, ann_id)) = (signed_in("admin"), invited("ann", each(:leader, :manager)))
    expect ann.send(Server.people.set_role(ann_id, :admin)) fails e and e.kind is :forbidden
    expect ann.send(Server.people.invite("cy", "cy@example.com", :manager)) fails e
      and e.kind is :forbidden
    expect admin.send(Server.people.set_role(id_of(admin, "admin"), :manager)) fails e
      and e.kind is :forbidden
  })
}

test "an admin can disable another, even the first, but not themselves" with scenarios {
  play(() => {
    ((ann, ann_id), first) = (invited("ann", :admin), signed_in("admin"))
    ann.send(Server.people.set_disabled(id_of(ann, "admin"), true))
    expect first.send(Server.people.list()) fails e and e.kind is :signed_out
    expect ann.send(Server.people.set_disabled(ann_id, true)) fails e and e.kind is :forbidden
  })
}
