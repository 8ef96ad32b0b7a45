import calls { Edit }
import test_tabs { open_tab }
import server/scenarios { TestClient, anonymous, becomes_true, checkpoint, wait }
import ./account { joined, mailed_code, signed_in }
import ./league { planned_evening }
import ./main { play }
import ./people
import ./reset
import ./roles { Role }
import ./rulings
import ./schedule
import ./seasons

// Returns someone whom the admin has invited, and their account's id.
pub fn invited(name: Str, role: Role = :player) -> (TestClient, Text) {
  (admin, since) = (signed_in("admin"), checkpoint())
  admin.send(Server.people.invite(name, "{name.lower_ascii()}@example.com", role))
  anonymous().send(Server.reset.set_password(mailed_code(name, since), "a-password"))
  (signed_in(name), id_of(admin, name))
}

pub fn id_of(staff: TestClient, name: Str) -> Text {
  everyone = staff.send(Server.people.list())
  copy (everyone.first_where(it => it.email == "{name.lower_ascii()}@example.com")
    else panic("not listed")).id
}

test "an admin invites someone as a host, demotes them, and disables them"
    with scenarios, test_tabs {
  play(() => {
    (office, since) = (signed_in("admin").open_tab("/account"), checkpoint())
    office.click("People")
    office.type("Their name", "ann")
    office.type("Their email", "ann@example.com")
    office.type("Their role", "host")
    office.click("Invite")
    anonymous().send(Server.reset.set_password(mailed_code("ann", since), "a-password"))

    ann = signed_in("ann")
    expect ann.send(Server.people.list()).size == 2
    office.click("Change ann@example.com")
    office.click("Make player")
    expect ann.send(Server.people.list()) fails e and e.kind is :forbidden
    office.click("Change ann@example.com")
    office.click("Disable")
    expect ann.send(Server.people.list()) fails e and e.kind is :signed_out
  })
}

test "hosts can't give a role, or change their equals or an admin" with scenarios {
  play(() => {
    ((ann, _), _) = (invited("ann", :host), invited("bo", :host))
    inviting = Server.people.invite("cy", "cy@example.com", :host)
    expect ann.send(inviting) fails e and e.kind is :forbidden
    for person in ann.send(Server.people.list()) {
      expect ann.send(Server.people.set_disabled(person.id, true)) fails e and e.kind is :forbidden
    }
  })
}

test "a host can't make a player a host, and an admin can" with scenarios {
  play(() => {
    ((hal, _), (_, id), admin) = (invited("Hal", :host), invited("Ann"), signed_in("admin"))
    promoting = Server.people.set_role(id, :host)
    expect hal.send(promoting) fails e and e.kind is :forbidden
    expect admin.send(Server.people.list()).first_where(it => it.id == id)?.role == :player

    admin.send(promoting)
    expect admin.send(Server.people.list()).first_where(it => it.id == id)?.role == :host
  })
}

test "an admin can disable another, even the first, but not themselves" with scenarios {
  play(() => {
    ((ann, ann_id), first) = (invited("ann", :admin), signed_in("admin"))
    ann.send(Server.people.set_disabled(id_of(ann, "admin"), true))
    expect first.send(Server.people.list()) fails e and e.kind is :signed_out
    expect ann.send(Server.people.set_disabled(ann_id, true)) fails e and e.kind is :forbidden
  })
}

test "a newcomer sees nothing until a host lets them in" with scenarios, test_tabs {
  play(() => {
    ((ann, _), (bo, _), cy) = (invited("ann", :host), invited("bo"), joined("cy"))
    tab = cy.open_tab("/")
    expect tab.is_visible("You're at the door")
    expect cy.send(Server.schedule.calendar()) fails e and e.kind is :forbidden

    letting_in = Server.people.let_in(id_of(ann, "cy"))
    for caller in [bo, cy] {
      expect caller.send(letting_in) fails e and e.kind is :forbidden
    }

    ann.open_tab("/people").click("Let cy in")
    expect becomes_true(15s, () => tab.is_visible("No night is planned yet."))
  })
}

test "no two players share a name" with scenarios, test_tabs {
  play(() => {
    (admin, _, bo) = (signed_in("admin"), invited("ann"), joined("bo"))
    refusal = "The league already has a player called ANN. Two can't share a name."
    expect admin.send(Server.people.invite("ANN", "x@example.com", :player)) fails e
      and e.message == refusal
    _ = bo.send(Server.account.rename(Edit.of("bo", "ANN")))
    expect admin.send(Server.people.let_in(id_of(admin, "bo"))) fails e and e.message == refusal

    tab = admin.open_tab("/account")
    tab.type("Your name at the table", "ANN")
    tab.click("Save name")
    expect tab.is_visible(refusal)
    tab.type("Your name at the table", "Sam")
    tab.click("Save name")
    expect admin.send(Server.account.me()).name == "Sam"
  })
}

test "letting in someone who is already in leaves their role alone" with scenarios {
  play(() => {
    (hal, id) = invited("hal", :host)
    signed_in("admin").send(Server.people.let_in(id))
    expect hal.send(Server.account.me()).is_host
  })
}

test "a guest who played before accepting finds their points when they sign in" with scenarios {
  play(() => {
    evening = planned_evening()
    (hal, guest) = (evening.hal.client, evening.seat_guest("Di", "di"))
    evening.start()
    hal.send(Server.rulings.record(evening.id, evening.ann.id, [guest]))
    evening.close()

    // Her link has run out, so the host tries to start her invitation afresh.
    wait(200h)
    withdrawal = hal.post_call(Server.people.withdraw(guest))
    (di, _) = invited("Di")
    expect di.send(Server.seasons.show(none)).standings.first_where(it => it.is_me)?.points == 50
    expect withdrawal.contains("Di has already played")
  })
}

test "disabling a guest ends a link that went to the wrong address" with scenarios {
  play(() => {
    (admin, since) = (signed_in("admin"), checkpoint())
    admin.send(Server.people.invite("Di", "typo@example.com", :player))
    accepting = Server.reset.set_password(mailed_code("typo", since), "a-password")
    admin.send(Server.people.set_disabled(id_of(admin, "typo"), true))
    expect anonymous().send(accepting) fails e and e.kind is :invalid
  })
}

test "a guest who has a seat keeps their name, whoever is invited at their address" with scenarios {
  play(() => {
    (evening, (ivy, _)) = (planned_evening(), invited("Ivy", :host))
    hal = evening.hal.client
    hal.send(Server.people.invite("Fol", "smiths@example.com", :player))
    flo = evening.seat_guest("Flo", "smiths")
    wait(1m)

    (since, inviting_ed) = (checkpoint(), Server.people.invite("Ed", "Smiths@example.com", :player))
    refusal = "That address is Flo's, who has a seat on a night. Use that name to send a new link."
    expect ivy.send(inviting_ed) fails e and e.message == refusal
    wait(1m)
    expect since.outgoing_calls("MAIL").is_empty() and evening.board().seats[4].name == "Flo"

    for name in ["Flo", " FLO"] {
      again = checkpoint()
      ivy.send(Server.people.invite(name, "smiths@example.com", :player))
      _ = mailed_code("smiths", again)
      expect evening.board().seats[4].name == "Flo"
    }

    evening.start()
    hal.send(Server.rulings.record(evening.id, evening.ann.id, [flo]))
    evening.close()
    signed_in("admin").send(Server.seasons.end(1))
    expect ivy.send(inviting_ed) fails e and e.message == refusal

    // A refusal leaves her latest link working.
    anonymous().send(Server.reset.set_password(mailed_code("smiths", since), "a-password"))
    standings = signed_in("smiths").send(Server.seasons.show(1)).standings
    expect standings.filter(it => it.is_me).map(it => (it.name, it.points)) == [("Flo", 50)]
  })
}

test "inviting someone again sends a new link, and can raise their role but not lower it"
    with scenarios {
  play(() => {
    (admin, roles) = (signed_in("admin"), [Role.player, :host, :admin])
    (first, second) = (roles[each(0..3)], roles[each(0..3)])
    for role in [first, second] {
      since = checkpoint()
      admin.send(Server.people.invite("Gus", "gus@example.com", role))
      _ = mailed_code("gus", since)
    }

    expect admin.send(Server.people.list()).last()?.role.rank() == max(first.rank(), second.rank())
  })
}

test "a host can't invite again someone who was invited as a host" with scenarios {
  play(() => {
    (admin, (hal, _)) = (signed_in("admin"), invited("Hal", :host))
    admin.send(Server.people.invite("Gus", "gus@example.com", :host))
    expect hal.send(Server.people.invite("Gus", "gus@example.com", :player)) fails e
      and e.kind is :forbidden
    expect admin.send(Server.people.list()).first_where(it => it.name == "Gus")?.role == :host
  })
}
