import test_tabs { css }
import server/scenarios { TestClient, anonymous, checkpoint, wait }
import ./account { mailed_code, signed_in }
import ./main { play }
import ./people
import ./reset
import ./roles { Role }
import ./test_port { sample_port }

// Returns someone whom the admin has invited, and their account's id.
pub fn invited(name: Str, role: Role = :pilot) -> (TestClient, Text) {
  (admin, since) = (signed_in("admin"), checkpoint())
  admin.send(Server.people.invite(name, "{name}@example.com", role))
  anonymous().send(Server.reset.set_password(mailed_code(name, since), "a-password"))
  (signed_in(name), id_of(admin, name))
}

fn id_of(staff: TestClient, name: Str) -> Text {
  everyone = staff.send(Server.people.list())
  copy (everyone.first_where(it => it.email == "{name}@example.com") else panic("not listed")).id
}

test "an admin invites a surveyor, makes them a pilot, and disables them"
    with scenarios, test_tabs {
  play(() => {
    (tab, since) = (signed_in("admin").open_tab("/account"), checkpoint())
    tab.click("People")
    tab.type("Their name", "ann")
    tab.type("Their email", "ann@example.com")
    tab.type("Their role", "Surveyor")
    tab.click("Invite")
    anonymous().send(Server.reset.set_password(mailed_code("ann", since), "a-password"))

    ann = signed_in("ann")
    expect ann.send(Server.account.me()).role is :surveyor
    tab.click("Change ann@example.com")
    tab.click("Make pilot")
    expect ann.send(Server.account.me()).role is :pilot
    tab.click("Change ann@example.com")
    tab.click("Disable")
    expect ann.send(Server.account.me()) fails e and e.kind is :signed_out
  })
}

test "a disabled pilot's open page hides the ships, and only offers to sign in"
    with scenarios, test_tabs {
  play(() => {
    (port, admin) = (sample_port(), signed_in("admin"))
    _ = port.add(port.vega())
    tab = port.pilot.open_tab("/ships")
    expect tab.is_visible("Vega")
    admin.send(Server.people.set_disabled(id_of(admin, "pia"), true))
    wait(30s)
    expect not tab.is_visible("Vega") and tab.is_visible("Your session has ended.")
    expect tab.is_visible("No account? Ask the port's admin to invite you.")
    expect tab.texts(css(".sign-in :is(a, button)")) == ["Sign in", "Forgot your password?"]
  })
}

test "nobody but an admin can list, invite, promote or disable people" with scenarios {
  play(() => {
    ((ann, ann_id), (_, bo_id)) = (invited("ann", each(:pilot, :office, :surveyor)), invited("bo"))
    inviting = Server.people.invite("cy", "cy@example.com", :pilot)
    expect ann.send(inviting) fails e and e.kind is :forbidden
    expect ann.send(Server.people.list()) fails e and e.kind is :forbidden
    for id in [ann_id, bo_id] {
      expect ann.send(Server.people.set_role(id, :surveyor)) fails e and e.kind is :forbidden
      expect ann.send(Server.people.set_disabled(id, true)) fails e and e.kind is :forbidden
    }
  })
}

test "an admin can't make themselves a surveyor" with scenarios {
  play(() => {
    admin = signed_in("admin")
    promoting = Server.people.set_role(id_of(admin, "admin"), :surveyor)
    expect admin.send(promoting) fails e and e.kind is :forbidden
  })
}

test "an admin can disable another, even the first, but not themselves" with scenarios {
  play(() => {
    ((ann, ann_id), first) = (invited("ann", :admin), signed_in("admin"))
    ann.send(Server.people.set_disabled(id_of(ann, "admin"), true))
    expect first.send(Server.people.list()) fails e and e.kind is :signed_out
    expect ann.send(Server.people.set_disabled(ann_id, true)) fails e and e.kind is :forbidden
  })
}
