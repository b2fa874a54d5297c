// What a therapist is told when a piece is waiting for someone who can't get in.
import test_tabs { css }
import server/scenarios { anonymous, becomes_true, checkpoint, move_clock, wait }
import ../share/typed_wishes { WishesForm }
import ./account { joined, mailed_code, signed_in }
import ./art_room {
  accept, ArtRoom, choice, decline, for_ann_then_bo, march, open_art_room, press_late,
}
import ./main { play }
import ./notices { mail_to }
import ./offers
import ./people { id_of }
import ./reset
import ./roles { Role }

with scenarios, test_tabs

test "Today says that a piece is waiting for someone whose invitation has expired" {
  play(() => {
    room = open_art_room()
    room.tess.send(Server.people.invite("Ann", "ann@example.com", :recipient))
    move_clock(192h)
    room.wish(room.bowl, for_ann_then_bo())
    expect room.tess.open_tab("/today")
      .has_text(css("main"), "Ann hasn't taken up their invitation")
  })
}

// What Today, and the bowl's own screen, say of anyone who can't get in.
fn warnings(room: ArtRoom) -> List<Text> {
  on_today = room.tess.open_tab("/today").texts(css(".lockout span"))
  expect room.tess.open_tab("/pieces/{room.bowl}").texts(css(".lockout span")) == on_today
  on_today
}

fn disable(room: ArtRoom, name: Str, is_disabled: Bool = true) {
  room.tess.send(Server.people.set_disabled(id_of(room.tess, name), is_disabled))
}

test "a piece is flagged exactly while it waits for someone who is disabled" {
  stage = each("undecided", "dated", "second", "offered", "accepted", "handed over", "declined")
  is_disabled = each(true, false)
  play(() => {
    (room, ann) = (open_art_room(), joined("Ann"))
    room.wish(room.bowl, match stage {
      "undecided" => for_ann_then_bo(:not_yet)
      "dated" => for_ann_then_bo(:later(march(9)))
      "second" => WishesForm { first: choice("Bo"), second: choice("Ann"), when: :straight_away }
      else => for_ann_then_bo()
    })

    if stage is "accepted" | "handed over" { accept(ann, room.bowl) }
    if stage == "handed over" { room.hand_over(room.bowl) }
    if stage == "declined" { decline(ann, room.bowl) }
    if is_disabled { disable(room, "Ann") }
    expected: List<Text> = if is_disabled and stage is "offered" | "accepted" {
      ["Ann can't sign in, since their account is disabled."]
    } else {
      []
    }

    expect warnings(room) == expected
  })
}

test "each reason that someone can't get in has its own words, and having no account has none" {
  (account, expected) = each(
    ("none", ""),
    ("withdrawn", ""),
    ("invited", "Ann hasn't taken up their invitation."),
    ("expired", "Ann hasn't taken up their invitation."),
    (
      "disabled",
      "Ann hasn't taken up their invitation, and can't sign in, since their account is disabled.",
    ),
  )

  play(() => {
    room = open_art_room()
    if account != "none" {
      room.tess.send(Server.people.invite("Mrs A", "ANN@example.com", :maker))
    }

    if account == "withdrawn" {
      room.tess.send(Server.people.withdraw(id_of(room.tess, "Ann")))
    }

    if account == "expired" { move_clock(192h) }
    if account == "disabled" { disable(room, "Ann") }
    room.wish(room.bowl, for_ann_then_bo())
    expect warnings(room).join("") == expected
    expect room.standing(room.bowl) is :offered(to) and to.name == "Ann"
    expect room.tess.open_tab("/today").count(css(".lockout button"))
      == if account is "invited" | "expired" { 1 } else { 0 }
  })
}

test "a fresh invitation lets Ann in, and the flag follows the piece to Bo" {
  screen = each("today", "the piece")
  play(() => {
    (room, _) = (open_art_room(), joined("Bo"))
    room.tess.send(Server.people.invite("Ann", "ann@example.com", :recipient))
    wait(10s)
    move_clock(192h)
    room.wish(room.bowl, for_ann_then_bo())
    disable(room, "Bo")
    tab = room.tess.open_tab(if screen == "today" { "/today" } else { "/pieces/{room.bowl}" })
    flags = css(".lockout span")
    expect tab.texts(flags) == ["Ann hasn't taken up their invitation."]
    expect not tab.received_text().contains("bo@")

    since = checkpoint()
    tab.click("Send a fresh invitation to Ann")
    anonymous().send(Server.reset.set_password(mailed_code("Ann", since), "a-password"))
    expect becomes_true(5s, () => tab.count(flags) == 0)
    ann = signed_in("Ann")
    expect ann.send(Server.offers.one(room.bowl)).message == "Dear Ann, with love."

    decline(ann, room.bowl)
    expect becomes_true(5s, () => {
      tab.texts(flags) == ["Bo can't sign in, since their account is disabled."]
    })

    disable(room, "Bo", false)
    expect becomes_true(5s, () => tab.count(flags) == 0)
  })
}

test "before its date, a piece's screens are the same whether or not its recipient is disabled" {
  play(() => {
    (room, _) = (open_art_room(), joined("Bo"))
    next_month = march(31).plus_days(9) else never
    room.wish(room.bowl, WishesForm { first: choice("Bo"), second: none, when: :later(next_month) })
    paths: List<Text> = ["/today", "/pieces", "/pieces/{room.bowl}"]
    before = paths.map(path => room.tess.open_tab(path).screen())
    disable(room, "Bo")
    expect paths.map(path => room.tess.open_tab(path).screen()) == before
    expect room.tess.send(Server.people.locked_out()).is_empty()
  })
}

test "a fresh invitation is open to just those who could invite that person, and changes nothing" {
  (sender, role) = (each("Tess", "admin", "May"), Role.all[each(0..Role.all.size)])
  is_allowed = sender == "admin" or (sender == "Tess" and role is :recipient | :maker)
  play(() => {
    (room, admin, client) = (open_art_room(), signed_in("admin"), signed_in(sender))
    admin.send(Server.people.invite("Mrs A", "ann@example.com", role))
    room.wish(room.bowl, for_ann_then_bo())
    wait(10s)
    (before, since) = (admin.send(Server.people.list()), checkpoint())
    reply = client.post_call(Server.people.invite_again(id_of(admin, "Ann")))
    expect reply.status() == if is_allowed { 200 } else { 403 }
    expect mail_to("ann", since).size == if is_allowed { 1 } else { 0 }
    expect admin.send(Server.people.list()) == before

    expect client.open_tab("/today").count(css(".lockout button")) == if is_allowed { 1 } else { 0 }
    expect client.post_call(Server.people.invite("Mrs B", "bea@example.com", role)).status()
      == reply.status()
  })
}

test "a late press of either invitation button undoes nothing that was done meanwhile" {
  (path, meanwhile) =
    (each("/today", "/people"), each("new role", "withdrawn", "disabled", "joined"))
  play(() => {
    (room, since) = (open_art_room(), checkpoint())
    room.tess.send(Server.people.invite("Ann", "ann@example.com", :maker))
    (code, id) = (mailed_code("Ann", since), id_of(room.tess, "Ann"))
    room.wish(room.bowl, for_ann_then_bo())
    tab = room.tess.open_tab(path)
    if path == "/people" { tab.click("Change ann@example.com") }
    button = if path == "/people" { "Invite again" } else { "Send a fresh invitation to Ann" }
    var before = List<people.Person>()
    press_late(tab, button, () => {
      match meanwhile {
        "new role" => room.tess.send(Server.people.set_role(id, :recipient))
        "withdrawn" => room.tess.send(Server.people.withdraw(id))
        "disabled" => disable(room, "Ann")
        else => anonymous().send(Server.reset.set_password(code, "a-password"))
      }

      before = room.tess.send(Server.people.list())
    })

    expect room.tess.send(Server.people.list()) == before
  })
}
