import test_tabs { open_tab }
import server/scenarios { TestClient, anonymous, checkpoint }
import ./helpers { hydrologist, id_of, invited, joins_by, mailed_code, signed_in }
import ./main { play }
import ./people

test "a hydrologist invites another, demotes them, and disables them" with scenarios, test_tabs {
  play(() => {
    (office, since) = (hydrologist().open_tab("/account"), checkpoint())
    office.click("People")
    office.type("Their name", "ann")
    office.type("Their email", "ann@example.com")
    office.type("Their role", "hydrologist")
    office.click("Invite")
    expect joins_by(mailed_code("ann", since))

    ann = signed_in("ann")
    expect ann.send(Server.people.list()).size == 2
    office.click("Make ann@example.com a technician")
    expect ann.send(Server.people.list()) fails e and e.kind is :forbidden
    office.click("Disable ann@example.com")
    expect ann.send(Server.people.list()) fails e and e.kind is :signed_out
  })
}

test "a technician can't invite anyone, give a role or disable anyone" with scenarios {
  play(() => {
    ((ann, _), _) = (invited("ann"), invited("bo"))
    inviting = Server.people.invite("cy", "cy@example.com", :technician)
    expect ann.send(inviting) fails e and e.kind is :forbidden
    for person in hydrologist().send(Server.people.list()) {
      promoting = Server.people.set_role(person.id, :hydrologist)
      expect ann.send(promoting) fails e and e.kind is :forbidden
      expect ann.send(Server.people.set_disabled(person.id, true)) fails e and e.kind is :forbidden
    }
  })
}

test "a hydrologist can disable another, even the first, but not themselves" with scenarios {
  play(() => {
    ((ann, ann_id), first) = (invited("ann", :hydrologist), hydrologist())
    _ = ann.send(Server.people.set_disabled(id_of(ann, "admin"), true))
    expect first.send(Server.people.list()) fails e and e.kind is :signed_out
    expect ann.send(Server.people.set_disabled(ann_id, true)) fails e and e.kind is :forbidden
  })
}

test "the first hydrologist puts in their real name, and a technician can't change theirs"
    with scenarios, test_tabs {
  play(() => {
    (ann, ann_id) = invited("ann")
    office = hydrologist().open_tab("/people")
    office.click("Rename admin@example.com")
    office.type("Name", "Hana Reed")
    office.click("Save")
    expect office.has_text(test_tabs.css(".me"), "Hana Reed")
    expect ann.send(Server.people.rename(ann_id, Edit.of("ann", "Hana Reed"))) fails e
      and e.kind is :forbidden
  })
}
