import ../share/identity { handle_for_name }
import ./art_room { alan }

test "someone who was named before there were ids keeps theirs through a new name" {
  was = Recipient { name: "Al", handle: handle_for_name("Al") }
  expect recipient_for(alan, :same_person, was, 1, "new")?.id() == was.id()
  expect recipient_for(alan, :someone_else, was, 1, "new")?.id() != was.id()
}
