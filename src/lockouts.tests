// What a therapist is told when a piece is waiting for someone who can't get in.
import test_tabs { css }
import server/scenarios { move_clock }
import ./art_room { for_ann_then_bo, open_art_room }
import ./main { play }
import ./people

with scenarios, test_tabs

test "Today says that a piece is waiting for someone whose invitation has expired" {
  play(() => {
    room = open_art_room()
    room.tess.send(Server.people.invite("Ann", "ann@example.com", :recipient))
    move_clock(192h)
    room.wish(room.bowl, for_ann_then_bo())
    expect room.tess.open_tab("/today")
      .has_text(css("main"), "Ann hasn't taken up their invitation")
  })
}
