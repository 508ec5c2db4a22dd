import test_tabs
import server/scenarios { TestClient, anonymous, checkpoint }
import ./account { mailed_code, signed_in }
import ./company { hire, signed_in_officer }
import ./main { play }
import ./people
import ./reset
import ./roles { Role }

// Returns someone whom the admin has invited, and their account's id. `known_as` gives them a name
// that isn't the one in their address.
pub fn invited(name: Str, role: Role = :employee, known_as: Str? = none) -> (TestClient, Text) {
  (admin, since) = (signed_in("admin"), checkpoint())
  admin.send(Server.people.invite(known_as else name, "{name}@example.com", role))
  anonymous().send(Server.reset.set_password(mailed_code(name, since), "a-password"))
  (signed_in(name), id_of(admin, name))
}

pub fn id_of(staff: TestClient, name: Str) -> Text {
  everyone = staff.send(Server.people.list())
  copy (everyone.first_where(it => it.email == "{name}@example.com") else panic("not listed")).id
}

test "an admin invites someone to finance, demotes them, and disables them"
    with scenarios, test_tabs {
  play(() => {
    (office, since) = (signed_in("admin").open_tab("/account"), checkpoint())
    office.click("People")
    office.click("Invite someone")
    office.type("Their name", "ann")
    office.type("Their email", "ann@example.com")
    office.type("Their role", "finance")
    office.click("Invite")
    anonymous().send(Server.reset.set_password(mailed_code("ann", since), "a-password"))

    ann = signed_in("ann")
    expect ann.send(Server.people.list()).size == 2
    office.click("Change ann@example.com")
    office.click("Make employee")
    expect ann.send(Server.people.list()) fails e and e.kind is :forbidden
    office.click("Change ann@example.com")
    office.click("Disable")
    expect ann.send(Server.people.list()) fails e and e.kind is :signed_out
  })
}

test "finance can't give a role, or change their equals or an admin" with scenarios {
  play(() => {
    (ann, _) = (hire("ann", :finance), hire("bo", :finance))
    expect ann.invite("cy", "cy", :finance) fails e and e.kind is :forbidden
    for person in ann.client.send(Server.people.list()) {
      expect ann.disable(person.id) fails e and e.kind is :forbidden
    }
  })
}

test "an admin can disable another, even the first, but not themselves" with scenarios {
  play(() => {
    (ann, first) = (hire("ann", :admin), signed_in_officer("admin"))
    ann.disable(first.id)
    expect first.client.send(Server.people.list()) fails e and e.kind is :signed_out
    expect ann.disable(ann.id) fails e and e.kind is :forbidden
  })
}

test "two people can't have one name, until one's invitation is withdrawn" with scenarios {
  play(() => {
    admin = signed_in("admin")
    for _ in 0..2 {
      admin.send(Server.people.invite("Ann Lee", "ann@example.com", :employee))
    }

    namesake = Server.people.invite("ann lee", "lee@example.com", :employee)
    expect admin.send(namesake) fails e and e.message.contains("already has that name")
    admin.send(Server.people.withdraw(id_of(admin, "ann")))
    admin.send(namesake)
  })
}
