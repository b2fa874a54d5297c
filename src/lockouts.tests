// What a therapist is told when a piece is waiting for someone who can't get in.
import test_tabs { css }
import server/scenarios { move_clock }
import ./account { joined }
import ./art_room { accept, ArtRoom, choice, decline, for_ann_then_bo, march, open_art_room }
import ./main { play }
import ./people { id_of }
import ./wishes { WishesForm }

with scenarios, test_tabs

test "Today says that a piece is waiting for someone whose invitation has expired" {
  play(() => {
    room = open_art_room()
    room.tess.send(Server.people.invite("Ann", "ann@example.com", :recipient))
    move_clock(192h)
    room.wish(room.bowl, for_ann_then_bo())
    expect room.tess.open_tab("/today")
      .has_text(css("main"), "Ann hasn't taken up their invitation")
  })
}

// What Today, and the bowl's own screen, say of anyone who can't get in.
fn warnings(room: ArtRoom) -> List<Text> {
  on_today = room.tess.open_tab("/today").texts(css(".lockout span"))
  expect room.tess.open_tab("/pieces/{room.bowl}").texts(css(".lockout span")) == on_today
  on_today
}

fn disable(room: ArtRoom, name: Str, is_disabled: Bool = true) {
  room.tess.send(Server.people.set_disabled(id_of(room.tess, name), is_disabled))
}

test "a piece is flagged exactly while it waits for someone who is disabled" {
  stage = each("undecided", "dated", "second", "offered", "accepted", "handed over", "declined")
  is_disabled = each(true, false)
  play(() => {
    (room, ann) = (open_art_room(), joined("Ann"))
    room.wish(room.bowl, match stage {
      "undecided" => for_ann_then_bo(:not_yet)
      "dated" => for_ann_then_bo(:later(march(9)))
      "second" => WishesForm { first: choice("Bo"), second: choice("Ann"), when: :straight_away }
      else => for_ann_then_bo()
    })

    if stage is "accepted" | "handed over" { accept(ann, room.bowl) }
    if stage == "handed over" { room.hand_over(room.bowl) }
    if stage == "declined" { decline(ann, room.bowl) }
    if is_disabled { disable(room, "Ann") }
    expected: List<Text> = if is_disabled and stage is "offered" | "accepted" {
      ["Ann can't sign in, since their account is disabled."]
    } else {
      []
    }

    expect warnings(room) == expected
  })
}

test "each reason that someone can't get in has its own words, and having no account has none" {
  (account, expected) = each(
    ("none", ""),
    ("withdrawn", ""),
    ("invited", "Ann hasn't taken up their invitation."),
    ("expired", "Ann hasn't taken up their invitation."),
    (
      "disabled",
      "Ann hasn't taken up their invitation, and can't sign in, since their account is disabled.",
    ),
  )

  play(() => {
    room = open_art_room()
    if account != "none" {
      room.tess.send(Server.people.invite("Mrs A", "ANN@example.com", :maker))
    }

    if account == "withdrawn" {
      room.tess.send(Server.people.withdraw(id_of(room.tess, "Ann")))
    }

    if account == "expired" { move_clock(192h) }
    if account == "disabled" { disable(room, "Ann") }
    room.wish(room.bowl, for_ann_then_bo())
    expect warnings(room).join("") == expected
    expect room.standing(room.bowl) is :offered(to) and to.name == "Ann"
    expect room.tess.open_tab("/today").count(css(".lockout button"))
      == if account is "invited" | "expired" { 1 } else { 0 }
  })
}
