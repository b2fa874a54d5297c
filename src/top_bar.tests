import test_tabs { BoundingBox, BrowserTab, css }
import server/scenarios
import ./account { signed_in }
import ./art_room { open_art_room }
import ./main { play }
import ./people
import ./roles { Role }

with scenarios, test_tabs

fn is_inside(part: BoundingBox, whole: BoundingBox) -> Bool {
  whole.x <= part.x
    and part.x + part.width <= whole.x + whole.width
    and whole.y <= part.y
    and part.y + part.height <= whole.y + whole.height
}

// On a phone, the links have a bar of their own at the bottom.
fn check_bar(tab: BrowserTab, width: Int) {
  tab.resize(width, 800)
  window = BoundingBox { x: 0.0, y: 0.0, width: F64(width), height: 800.0 }
  (bar, nav) = (tab.bounding_box(css(".shell > header")), tab.bounding_box(css(".shell nav")))
  expect is_inside(bar, window) and is_inside(nav, if nav.overlaps(bar) { bar } else { window })
  expect bar.y + bar.height <= tab.bounding_box(css("main")).y

  ends = tab.bounding_boxes(css(".shell > header > .brand, .shell > header > .row > *"))
  links = tab.bounding_boxes(css(".shell nav a"))
  expect ends.all(it => is_inside(it, bar)) and links.all(it => is_inside(it, nav))
  parts = ends + links
  for i, part in parts { expect not parts[..i].any(other => other.overlaps(part)) }

  // The app's name is on one line.
  expect ends[0].height < 40.0
  expect not tab.overflows_horizontally(css("html, .shell > header, .shell > header :is(a, nav)"))
}

test "a therapist's top bar fits on phones, tablets and laptops" {
  name = each("Tess", "admin")
  play(() => {
    _ = open_art_room()
    tab = signed_in(name).open_tab("/today")
    for width in [820, 320, 390, 768, 769, 900, 1024, 1280] { check_bar(tab, width) }
  })
}

// A therapist who has made a piece has the most links.
test "everyone's top bar fits at every width from 320 up" {
  set_time_limit(5m)
  role = each(Role.maker, Role.therapist)
  play(() => {
    room = open_art_room()
    signed_in("admin").send(Server.people.set_role(room.may_id, role))
    tab = room.may.open_tab("/for-you")

    // The styles change at whole rems, so this tries each side of every one.
    for width in 320..=1280 by 16 {
      check_bar(tab, width)
      check_bar(tab, width + 1)
    }
  })
}
