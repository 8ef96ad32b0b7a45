import calls { Edit }
import test_tabs { css }
import server/scenarios { anonymous, checkpoint, start, TestClient }
import ./account { joined, mailed_code, signed_in }
import ./league { evening_in_play, evening_of_five, friend, planned_evening, race, table_rows }
import ./main { play, play_on_disk }
import ./people
import ./planning
import ./reset

with scenarios

test "a guest whose invitation was withdrawn keeps their name until they're unseated" {
  play(() => {
    evening = planned_evening()
    (hal, guest) = (evening.hal.client, evening.seat_guest("Di", "typo"))
    hal.send(Server.people.withdraw(guest))

    inviting = Server.people.invite("Di", "di@example.com", :player)
    expect hal.send(inviting) fails e
      and e.message == "A guest called Di still has a seat on a night. Two can't share a name."
    hal.send(Server.planning.set_seat(evening.id, guest, false))
    hal.send(inviting)
  })
}

test "each admin that a start adds has a name of their own" {
  play(() => {
    for name in ["second", "third"] { start(["ADMIN_EMAIL={name}@example.com"]) }
    everyone = signed_in("third").send(Server.people.list())
    expect everyone.map(person => person.name) == ["Admin", "Admin 2", "Admin 3"]
  })
}

test "a player can't be made a newcomer, who could then take anyone's name" {
  play(() => {
    (evening, admin) = (evening_in_play(), signed_in("admin"))
    for demoting in [
      Server.people.set_role(evening.cy.id, :newcomer),
      Server.people.invite("Di", "di@example.com", :newcomer),
    ] {
      expect admin.send(demoting) fails e and e.kind is :invalid
    }

    expect evening.cy.client.send(Server.account.rename(Edit.of("Cy", "Bo"))) fails e
      and e.message.ends_with("Two can't share a name.")
  })
}

test "a second space or an invisible character doesn't make a new name" {
  play(() => {
    evening = evening_in_play()
    _ = evening.bo.client.send(Server.account.rename(Edit.of("Bo", "Bo Li")))
    for name in ["Bo  Li", "Bo\u{a0}Li", "Bo Li\u{200b}"] {
      expect evening.cy.client.send(Server.account.rename(Edit.of("Cy", name))) fails e
        and e.message.ends_with("Two can't share a name.")
    }
  })
}

test "nothing that a reader can't see is a name or tells two apart, and any letter or digit does" {
  var db = State {}
  db.names.put("bo", "Bo Li")
  (from, to) = each((0, 0x3300), (0xfe00, 0x10000), (0x1bca0, 0x1d180), (0xe0000, 0xe1000))
  for code in from..to {
    extra = Char.of(code) else continue
    at_a_gap: List<Text> = ["{extra}Bo Li", "Bo {extra}Li", "Bo Li{extra}"]
    in_a_word: Text = "B{extra}o Li"
    if extra.is_space() or extra == '\u{2800}' {
      expect not can_be_seen("{extra}") and not can_be_seen("{extra} \u{ad}{extra}")
      expect at_a_gap.all(name => people_called(db, name) == ["bo"])
      expect people_called(db, "Bo{extra}Li") == ["bo"] and people_called(db, in_a_word).is_empty()
    } else if unicode.is_default_ignorable(extra) or unicode.category(extra) is :control {
      expect not can_be_seen("{extra}") and not can_be_seen("{extra} \u{ad}{extra}")
      expect (at_a_gap + [in_a_word]).all(name => people_called(db, name) == ["bo"])
    } else if unicode.is_letter(extra) or unicode.is_digit(extra) {
      expect can_be_seen("{extra}") and can_be_seen("\u{ad} {extra}")
      expect (at_a_gap + [in_a_word]).all(name => people_called(db, name).is_empty())
    }
  }
}

test "of two players who take one name at once, only one gets it" {
  play(() => {
    evening = planned_evening()
    statuses = race(
      (evening.ann.client, Server.account.rename(Edit.of("Ann", "Sam"))),
      (evening.bo.client, Server.account.rename(Edit.of("Bo", "Sam"))),
    )
    expect statuses.count(status => status == 200) == 1
    expect evening.board().seats.count(seat => seat.name == "Sam") == 1
  })
}

const unseen = "Enter a name that can be seen."

test "a name that shows as nothing is refused wherever it's given, and no mail is sent" {
  play(() => {
    (di, newcomer, admin) = (friend("Di").client, joined("Ed"), signed_in("admin"))
    since = checkpoint()
    for name in ["\u{ad}", "\u{3164}", "\u{2800}", "\u{a0}\u{ad}", " \u{200b}\u{2800} \u{3164}"] {
      for (client, was) in [(di, "Di"), (newcomer, "Ed")] {
        expect client.send(Server.account.rename(Edit.of(was, name))) fails e
          and e.message == unseen
      }

      expect admin.send(Server.people.invite(name, "flo@example.com", :player)) fails e
        and e.message == unseen
      expect anonymous()
          .send(Server.account.join(name, "flo@example.com", "a-password", none)) fails e
        and e.message == unseen
    }

    scenarios.wait(1m)
    expect since.outgoing_calls("MAIL").is_empty()
  })
}

test "a blank Braille cell doesn't make a new name, and any script does" {
  play(() => {
    (evening, di) = evening_of_five()
    expect di.client.send(Server.account.rename(Edit.of("Di", "Bo\u{2800}"))) fails e
      and e.message.ends_with("Two can't share a name.")
    expect evening.hal.client.send(
      Server.people.invite("Bo\u{2800}", "x@example.com", :player)
    ) fails e and e.message.ends_with("Two can't share a name.")

    for number, name in ["Zoë", "李", "🦈"] {
      expect di.client.send(Server.account.rename(Edit.of("Di", name))) == name
      _ = di.client.send(Server.account.rename(Edit.of(name, "Di")))
      evening.hal.client.send(Server.people.invite(name, "guest{number}@example.com", :player))
      anonymous().send(Server.account.join(name, "new{number}@example.com", "a-password", none))
    }
  })
}

// The store's journal, as an earlier release left it. Di knocked out Hal on a night that's closed,
// and then renamed herself to a soft hyphen. Hal invited jo@example.com under a blank Braille cell,
// and seated that guest on the next night.
const blank_name_journal: [u8] = embed "blank_name.journal"

fn play_with_blank_names(scene: fn()) {
  play_on_disk([("data/state.0", blank_name_journal), ("data/state.1", [])], scene)
}

// A test's password hashes only match in the run that made them.
fn signed_in_afresh(name: Str) -> TestClient {
  since = checkpoint()
  anonymous().send(Server.reset.send_link("{name}@example.com"))
  anonymous().send(Server.reset.set_password(mailed_code(name, since), "a-password"))
  signed_in(name)
}

test "a league that has saved a blank name opens, and its owner can change it" with test_tabs {
  play_with_blank_names(() => {
    tab = signed_in_afresh("di").open_tab("/standings")
    expect table_rows(tab)[0] == "1 | \u{ad} | 200 | 1 | 1 | 1"
    tab.click(css("td a.me"))
    expect tab.texts(css(".outings tbody tr > :nth-child(2)")) == ["1st of 2"]
    tab.click(css(".outings a"))
    expect tab.is_visible("\u{ad} knocked out Hal")

    tab.click("Your account")
    tab.type("Your name at the table", "Di")
    tab.click("Save name")
    tab.back()
    expect tab.is_visible("Di knocked out Hal")
  })
}

// Only an invitation sends a guest a link, and they need one to sign in.
test "a seated guest whose saved name is blank can be invited again, and then change it" {
  play_with_blank_names(() => {
    (hal, since) = (signed_in_afresh("hal"), checkpoint())
    expect hal.send(Server.people.invite("Ed", "jo@example.com", :player)) fails e
      and e.message.starts_with("That address is")
    hal.send(Server.people.invite("\u{2800}", "jo@example.com", :player))
    anonymous().send(Server.reset.set_password(mailed_code("jo", since), "a-password"))
    expect signed_in("jo").send(Server.account.rename(Edit.of("\u{2800}", "Jo"))) == "Jo"
  })
}
