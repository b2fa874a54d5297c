import test_tabs { css }
import server/scenarios { TestClient, anonymous, checkpoint, move_clock, wait }
import ./account { joined, mailed_code, signed_in }
import ./art_room { for_ann_then_bo, march, open_art_room, remove_piece }
import ./form_fields { fill_in, straight_away }
import ./main { play }
import ./notices { mail_to }
import ./people
import ./offers
import ./pieces { details_of }
import ./reset
import ./roles { Role }
import ./wishes

// Returns someone whom the admin has invited, and their account's id.
pub fn invited(name: Str, role: Role = :recipient) -> (TestClient, Text) {
  (admin, since) = (signed_in("admin"), checkpoint())
  admin.send(Server.people.invite(name, "{name.lower_ascii()}@example.com", role))
  anonymous().send(Server.reset.set_password(mailed_code(name, since), "a-password"))
  (signed_in(name), id_of(admin, name))
}

pub fn id_of(staff: TestClient, name: Str) -> Text {
  everyone = staff.send(Server.people.list())
  copy (everyone.first_where(it => it.email.equals_no_case_ascii("{name}@example.com"))
    else panic("not listed")).id
}

test "an admin invites a therapist, demotes them, and disables them" with scenarios, test_tabs {
  play(() => {
    (office, since) = (signed_in("admin").open_tab("/account"), checkpoint())
    office.click("People")
    office.click("Invite someone")
    office.type("Their name", "ann")
    office.type("Their email", "ann@example.com")
    office.type("Their role", "Therapist")
    office.click("Invite")
    anonymous().send(Server.reset.set_password(mailed_code("ann", since), "a-password"))

    ann = signed_in("ann")
    expect ann.send(Server.people.list()).size == 2
    office.click("Change ann@example.com")
    office.click("Change to recipient")
    expect ann.send(Server.people.list()) fails e and e.kind is :forbidden
    office.click("Change ann@example.com")
    office.click("Stop them signing in")
    expect office.texts(css("tbody tr:last-child td"))
      == ["ann ann@example.com", "Recipient", "Can't sign in", ""]
    expect ann.send(Server.people.list()) fails e and e.kind is :signed_out
  })
}

test "a therapist can't appoint another, or change their equals or an admin" with scenarios {
  play(() => {
    ((ann, _), _) = (invited("ann", :therapist), invited("bo", :therapist))
    inviting = Server.people.invite("cy", "cy@example.com", :therapist)
    expect ann.send(inviting) fails e and e.kind is :forbidden
    for person in ann.send(Server.people.list()) {
      expect ann.send(Server.people.set_disabled(person.id, true)) fails e and e.kind is :forbidden
    }
  })
}

test "an admin can disable another, even the first, but not themselves" with scenarios {
  play(() => {
    ((ann, ann_id), first) = (invited("ann", :admin), signed_in("admin"))
    ann.send(Server.people.set_disabled(id_of(ann, "admin"), true))
    expect first.send(Server.people.list()) fails e and e.kind is :signed_out
    expect ann.send(Server.people.set_disabled(ann_id, true)) fails e and e.kind is :forbidden
  })
}

test "a therapist can make a maker of someone who has joined, but nothing higher" with scenarios {
  play(() => {
    ((tess, _), ann) = (invited("tess", :therapist), joined("ann"))
    ann_id = id_of(tess, "ann")
    expect tess.send(Server.people.set_role(ann_id, each(:therapist, :admin))) fails e
      and e.kind is :forbidden
    tess.send(Server.people.set_role(ann_id, :maker))
    expect ann.send(Server.account.me()).is_maker
    expect ann.send(Server.people.set_role(ann_id, :admin)) fails e and e.kind is :forbidden
  })
}

test "an invitation isn't withdrawn from a maker who has pieces" with scenarios {
  play(() => {
    admin = signed_in("admin")
    admin.send(Server.people.invite("May", "may@example.com", :maker))
    may_id = id_of(admin, "may")
    bowl = admin.send(Server.pieces.add(details_of("Bowl"), may_id))
    expect admin.send(Server.people.withdraw(may_id)) fails e and e.message.contains("have pieces")
    remove_piece(admin, bowl)
    admin.send(Server.people.withdraw(may_id))
  })
}

test "a maker's wishes are carried out after their account is closed" with scenarios {
  play(() => {
    room = open_art_room()
    room.wish(room.bowl, for_ann_then_bo(:later(march(9))))
    room.tess.send(Server.people.set_disabled(room.may_id, true))
    move_clock(240h)
    opened = joined("Ann").send(Server.offers.one(room.bowl))
    expect (opened.offer.maker, opened.message) == ("May", "Dear Ann, with love.")
  })
}

test "a second invitation to Rose's address is refused, and her quilt stays hers"
    with test_tabs, scenarios {
  play(() => {
    ((tess, _), first_mail) = (invited("Tess", :therapist), checkpoint())
    tess.send(Server.people.invite("Rose Lee", "lees@example.com", :maker))
    code = mailed_code("lees", first_mail)
    quilt = tess.send(Server.pieces.add(details_of("Quilt"), id_of(tess, "lees")))
    (tab, since) = (tess.open_tab("/people"), checkpoint())
    for (name, email) in [("Joe Lee", "LEES@example.com"), ("Rose Lee", "lees@example.com")] {
      tab.click("Invite someone")
      tab.type("Their name", name)
      tab.type("Their email", email)
      tab.click("Invite")
      expect tab.has_text(css(".field-error"), "Invite again")
      tab.click("Cancel")
    }

    expect mail_to("lees", since).is_empty()
    expect tab.texts(css(".person")).has("Rose Lee lees@example.com")
    expect tess.send(Server.pieces.one(quilt)).maker == "Rose Lee"
    anonymous().send(Server.reset.set_password(code, "a-password"))
    expect signed_in("lees").send(Server.wishes.mine()).map(it => copy it.id) == [quilt]
  })
}

test "an invited therapist can be invited again, but not as a maker" with scenarios {
  play(() => {
    admin = signed_in("admin")
    admin.send(Server.people.invite("Theo", "theo@example.com", :therapist))
    wait(10s)
    expect admin.send(Server.people.invite("Theo", "theo@example.com", :maker)) fails e
      and e.message.contains("Invite again")
    since = checkpoint()
    admin.send(Server.people.invite_again(id_of(admin, "theo")))
    anonymous().send(Server.reset.set_password(mailed_code("theo", since), "a-password"))
    expect signed_in("theo").send(Server.account.me()).is_therapist
  })
}

test "whoever has an account, no invitation to their address is taken or changes anything"
    with scenarios {
  (has_joined, is_disabled) = (each(false, true), each(false, true))
  role = Role.all[each(0..Role.all.size)]
  play(() => {
    (admin, (tess, _), first_mail) = (signed_in("admin"), invited("Tess", :therapist), checkpoint())
    admin.send(Server.people.invite("Rose", "rose@example.com", role))
    code = mailed_code("Rose", first_mail)
    if has_joined {
      anonymous().send(Server.reset.set_password(code, "a-password"))
    }

    if is_disabled {
      admin.send(Server.people.set_disabled(id_of(admin, "Rose"), true))
    }

    wait(10s)

    (before, since) = (admin.send(Server.people.list()), checkpoint())
    for sender in [copy admin, copy tess] {
      for email in ["rose@example.com", "ROSE@Example.COM", " rose@example.com "] {
        for other_role in Role.all {
          for name in ["Rose", "Joe"] {
            expect 400
              <= sender.post_call(Server.people.invite(name, email, other_role)).status()
              < 500
          }
        }
      }
    }

    expect admin.send(Server.people.list()) == before and mail_to("rose", since).is_empty()
  })
}

test "of two invitations to one address at the same time, only one is taken"
    with scenarios, test_tabs {
  play(() => {
    tabs = [
      signed_in("admin").open_tab("/people"),
      invited("Tess", :therapist).0.open_tab("/people"),
    ]
    (names, since) = (["Rose", "Joe"], checkpoint())
    for i, tab in tabs {
      tab.click("Invite someone")
      tab.type("Their name", names[i])
      tab.type("Their email", "lees@example.com")
      tab.set_network(:late_request(5s))
    }

    for tab in tabs { tab.click("Invite") }
    wait(20s)
    expect mail_to("lees", since).size == 1
    saved = signed_in("admin").send(Server.people.list()).first_where(it => it.is_invited)?.name
    for i, tab in tabs {
      expect (tab.count(css(".field-error")) == 0) == (saved == names[i])
    }
  })
}

test "a maker who is made a recipient keeps her pieces, but is given no more"
    with scenarios, test_tabs {
  play(() => {
    room = open_art_room()
    room.tess.send(Server.people.set_role(room.may_id, :recipient))
    tab = room.may.open_tab("/")
    expect tab.texts(css("h1")) == ["My pieces"]
    tab.click("Blue bowl")
    fill_in(tab, :first, "Ann")
    tab.click(straight_away)
    tab.click("Save my wishes")
    expect room.standing(room.bowl) is :offered(to) and to.name == "Ann"
    expect room.tess.open_tab("/pieces/new").has_text(css(".empty"), "A piece needs a maker.")
    expect room.add_piece("Vase") fails e and e.message == "Choose one of the makers."
  })
}
