import test_tabs { css }
import server/scenarios { anonymous }
import ./account { joined }
import ./art_room { for_ann_then_bo, march, open_art_room, remove_piece }
import ./main { play }
import ./people { invited }
import ./wishes

with scenarios

pub fn details_of(title: Str) -> Details {
  Details { title, medium: :pottery, description: "Glazed in blue.", shelf: "Shelf B" }
}

test "a therapist lists pieces, and sees the newest first" with test_tabs {
  play(() => {
    ((tess, _), (_, may_id)) = (invited("Tess", :therapist), invited("May", :maker))
    tab = tess.open_tab("/pieces")
    expect tab.has_text(css("main"), "No pieces have been listed yet.")

    _ = tess.send(Server.pieces.add(details_of("Blue bowl"), may_id))
    tab.click("List a piece")
    tab.type("Maker", "May (may@example.com)")
    tab.type("Title", "Harbour at dusk")
    tab.type("Kind of work", "Painting")
    tab.type("Where it's kept", "Rack 2")
    tab.click("Add to the list")
    tab.visit("/pieces")
    expect tab.texts(css("tbody .piece-title")) == ["Harbour at dusk", "Blue bowl"]
    expect tab.texts(css("tbody tr:first-child td"))
      == ["Harbour at dusk", "2", "May", "Rack 2", "No wishes yet", ""]
  })
}

test "only a therapist can list a piece, and only for a maker" {
  play(() => {
    ((tess, tess_id), (may, may_id)) = (invited("Tess", :therapist), invited("May", :maker))
    adding = Server.pieces.add(details_of("Bowl"), may_id)
    expect may.send(adding) fails e and e.kind is :forbidden
    expect joined("Ann").send(Server.pieces.list()) fails e and e.kind is :forbidden
    expect anonymous().send(adding) fails e and e.kind is :signed_out
    for id in [tess_id, "nobody"] {
      expect tess.send(Server.pieces.add(details_of("Bowl"), id)) fails e
        and e.message == "Choose one of the makers."
    }
  })
}

test "a therapist corrects a piece, and removes it" with test_tabs {
  play(() => {
    room = open_art_room()
    tab = room.tess.open_tab("/pieces")
    tab.click("Blue bowl")
    tab.type("Title", "Green bowl")
    tab.click("Save details")
    expect room.may.send(Server.wishes.mine())[0].details.title == "Green bowl"
    tab.click("Remove")
    tab.click("Remove it")
    expect tab.address() == "/pieces" and room.may.send(Server.wishes.mine()).is_empty()
  })
}

test "a piece can't be removed once its maker has said who it's for" {
  play(() => {
    room = open_art_room()
    room.wish(room.bowl, for_ann_then_bo(:not_yet))
    expect remove_piece(room.tess, room.bowl) fails e and e.message.contains("can't be removed")
  })
}

test "the table names a recipient only once their turn has come" with test_tabs {
  play(() => {
    room = open_art_room()
    room.wish(room.bowl, for_ann_then_bo())
    room.wish(room.add_piece("Scarf"), for_ann_then_bo(:later(march(9))))
    tab = room.tess.open_tab("/pieces")
    expect tab.texts(css("tbody td:nth-last-child(-n + 2)"))
      == ["Kept for a date", "", "Offered", "Ann"]
  })
}
