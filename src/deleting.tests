// Nothing that's deleted can be brought back, so a press may delete only what its screen showed.
import calls { Edit }
import test_tabs
import server/scenarios
import ../share/typed_wishes { Choice, WishesForm }
import ./art_room { choice, for_ann_then_bo, open_art_room, press_late }
import ./form_fields { in_first }
import ./main { play }
import ./photos { photo_of }
import ./pieces { details_of }
import ./wishes

with scenarios, test_tabs

test "a late Clear erases no wishes that were saved after it was pressed" {
  shown = for_ann_then_bo(:not_yet)
  newer = each(
    WishesForm { ..shown, first: choice("Cy") },
    WishesForm { ..shown, second: choice("Cy") },
    WishesForm { ..shown, first: Choice { ..choice("Ann"), message: "I'm sorry." } },
    WishesForm { ..shown, second: Choice { ..choice("Bo"), message: "I'm sorry." } },
    WishesForm { ..shown, when: :straight_away },
  )

  play(() => {
    room = open_art_room()
    room.wish(room.bowl, shown)
    tab = room.open_bowl()
    tab.click("Clear my wishes")
    press_late(tab, "Clear them", () => room.wish(room.bowl, newer))
    expect room.saved_wishes() == newer
  })
}

test "a late Remove photo erases no photo that was added after it was pressed" {
  play(() => {
    room = open_art_room()
    room.tess.send(Server.photos.set(room.bowl, photo_of("blurred")))
    tab = room.tess.open_tab("/pieces/{room.bowl}")
    press_late(tab, "Remove photo", () => {
      room.tess.send(Server.photos.set(room.bowl, photo_of("sharp")))
    })

    expect room.may.get("/photos/{room.bowl}").bytes() == photo_of("sharp").bytes
  })
}

test "a late Remove erases no piece that was changed after it was pressed" {
  change = each("details", "photo")
  play(() => {
    room = open_art_room()
    tab = room.tess.open_tab("/pieces/{room.bowl}")
    tab.click("Remove")
    press_late(tab, "Remove it", () => {
      if change == "details" {
        retitling = Edit.of(details_of("Blue bowl"), details_of("Green jug"))
        _ = room.tess.send(Server.pieces.update(room.bowl, retitling))
      } else {
        room.tess.send(Server.photos.set(room.bowl, photo_of("bowl")))
      }
    })

    expect room.may.send(Server.wishes.mine()).size == 1
  })
}

test "a maker's own save doesn't stop them clearing it" {
  play(() => {
    room = open_art_room()
    room.wish(room.bowl, for_ann_then_bo(:not_yet))
    tab = room.open_bowl()
    tab.type(in_first(:message), "I'm sorry.")
    tab.click("Save my wishes")
    tab.click("Clear my wishes")
    tab.click("Clear them")
    expect room.standing(room.bowl) is :no_wishes
  })
}
