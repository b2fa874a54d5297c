// What a maker sees and does on the page.
import test_tabs { css }
import server/scenarios { wait }
import ../share/typed_wishes { Choice, WishesForm }
import ./account { joined, sign_in_by_form }
import ./art_room {
  accept, choice, decline, for_ann_then_bo, for_both, march, only_for, open_art_room, with_phone,
}
import ./form_fields { Field, fill_in, in_first, in_second, not_yet, on_a_date, outcome, Step }
import ./main { play }
import ./offers

with scenarios, test_tabs

test "a maker names two people and a date, and is told what will happen" {
  play(() => {
    room = open_art_room()
    tab = room.may.open_tab("/")
    tab.click("Blue bowl")
    fill_in(tab, :first, "Ann")
    tab.click("Name a second choice")
    fill_in(tab, :second, "Bo")
    tab.click(on_a_date)
    tab.type("The date", "2026-03-04")
    tab.click("Save my wishes")
    expect tab.is_visible("That date has passed. Please check the year.")

    tab.type("The date", "2027-03-01")
    expect tab.has_text(css(".outcome"), "From now, it's offered to Ann")

    tab.type("The date", "2027-03-04")
    expect outcome(tab) == [
      "On March 4, 2027 (in 3 days), it will be offered to Ann, at ann@example.com. If they decline, it goes to Bo, at bo@example.com.",
    ]
    tab.click("Save my wishes")
    expect tab.texts(css(".standing")) == ["It's kept safe until March 4, 2027."]
    expect room.saved_wishes() == for_ann_then_bo(:later(march(4)))
  })
}

test "a maker's gallery says where each piece stands" {
  play(() => {
    room = open_art_room()
    room.wish(room.add_piece("Scarf"), for_ann_then_bo(:not_yet))
    room.wish(room.add_piece("Harbour"), for_ann_then_bo())
    tab = room.may.open_tab("/my-pieces")
    expect tab.texts(css(".piece-card h3")) == ["Harbour", "Scarf", "Blue bowl"]
    expect tab.texts(css(".piece-card p")) == [
      "It's offered to Ann, who hasn't answered yet.",
      "Nobody will be told until you choose when.",
      "You haven't said who this is for.",
    ]
  })
}

test "a message isn't passed to a new address until the maker says so, even if it's mended" {
  is_mended = each(false, true)
  play(() => {
    room = open_art_room()
    room.wish(room.bowl, only_for(choice("Ann")))
    tab = room.open_bowl()
    if is_mended { tab.type("Your message to them", "Dear Ann, with love!") }
    tab.type("Their email", "cy@example.com")
    tab.click("Save my wishes")
    expect room.standing(room.bowl).recipient()?.email == "ann@example.com"
    expect joined("Cy").send(Server.offers.mine()).is_empty()
    tab.click("This was addressed to ann@example.com, and I want the new address to get it")
    tab.click("Save my wishes")
    expect room.standing(room.bowl).recipient()?.email == "cy@example.com"
  })
}

// The page can't tell a mended message from a new one, so it has to ask about any.
test "whatever is done to a message, it goes to a changed address only if the maker says so" {
  (step, name) = each((Step.first, "Ann"), (Step.second, "Bo"))
  words = each("Dear {name}, with love.", "Dear {name}, with love. PS", "with love.", "Hello", "")
  play(() => {
    room = open_art_room()
    room.wish(room.bowl, for_ann_then_bo())
    tab = room.open_bowl()
    tab.type(step.field(:message), words)
    tab.type(step.field(:email), "{name}@Example.com")
    question = step.field(:confirmation)
    expect tab.count(question) == 0

    tab.type(step.field(:email), "cy@example.com")
    tab.click("Save my wishes")
    if not words.is_empty() {
      expect room.saved_wishes() == for_ann_then_bo()
      tab.click(question)
      tab.click("Save my wishes")
    }

    saved = room.saved_wishes()
    changed = if step is :first { saved?.first } else { saved?.second }
    expect changed == Choice { ..choice("Cy"), name, message: words }
  })
}

test "a half-written message outlasts a reload, and is saved even if the reply is lost" {
  play(() => {
    room = open_art_room()
    tab = room.open_bowl()
    fill_in(tab, :first, "Ann")
    wait(2s)
    tab.reload()
    expect tab.value("Your message to them") == "Dear Ann, with love."
    tab.click(not_yet)
    tab.set_network(:lost_reply(1))
    tab.click("Save my wishes")
    wait(4s)
    expect tab.is_visible("Your wishes are saved.") and room.standing(room.bowl) is :undecided
  })
}

test "wherever a message is unsaved, signing out erases it only once the maker agrees" {
  whence = each("at once", "after a reload", "from another screen", "from another tab", "unnamed")
  words = if whence == "unnamed" {
    "Dear Ann, there's something I never told you."
  } else {
    "Dear Ann, with love."
  }

  play(() => {
    room = open_art_room()
    writing = room.open_bowl()
    if whence == "unnamed" {
      writing.type("Your message to them", words)
    } else {
      fill_in(writing, :first, "Ann")
    }

    if whence != "at once" { wait(2s) }
    if whence == "after a reload" { writing.reload() }
    if whence == "from another screen" { writing.click("For you") }
    tab = if whence == "from another tab" { room.may.open_tab("/for-you") } else { copy writing }
    tab.click("Sign out")
    expect tab.has_text(css("body"), "haven't saved")
    tab.click("Go back")
    writing.visit("/my-pieces/{room.bowl}")
    expect writing.value("Your message to them") == words

    tab.click("Sign out")
    tab.click("Erase and sign out")
    sign_in_by_form(tab, "may", "a-password")
    tab.visit("/my-pieces/{room.bowl}")
    expect tab.value("Your message to them") == "" and not tab.screen().contains("Dear Ann")
  })
}

test "a maker who has saved is signed out with no question" {
  play(() => {
    room = open_art_room()
    tab = room.open_bowl()
    fill_in(tab, :first, "Ann")
    tab.click(not_yet)
    tab.click("Save my wishes")
    tab.click("Sign out")
    expect tab.is_visible("Sign in")
  })
}

test "a maker is asked before their wishes are cleared" {
  play(() => {
    room = open_art_room()
    room.wish(room.bowl, for_ann_then_bo())
    tab = room.open_bowl()
    tab.click("Clear my wishes")
    tab.click("Keep them")
    expect room.standing(room.bowl) is :offered(_)
    tab.click("Clear my wishes")
    tab.click("Clear them")
    expect room.standing(room.bowl) is :no_wishes and tab.value("Their name") == ""
  })
}

test "a screen that's behind can't clear a message that has since been written" {
  play(() => {
    room = open_art_room()
    room.wish(room.bowl, for_ann_then_bo(:not_yet))
    tab = room.open_bowl()
    tab.click("Clear my wishes")
    for_cy = WishesForm { first: choice("Cy"), second: none, when: :not_yet }
    room.wish(room.bowl, for_cy)
    tab.click("Clear them")
    expect room.saved_wishes() == for_cy
  })
}

test "clearing wishes erases a message that was being edited" {
  play(() => {
    room = open_art_room()
    room.wish(room.bowl, for_ann_then_bo())
    tab = room.open_bowl()
    tab.type(in_first(:message), "Dear Ann, I'm sorry.")
    tab.click("Clear my wishes")
    tab.click("Clear them")
    expect tab.value(in_first(:message)) == ""
  })
}

test "whatever was being typed, a cleared piece's screen is like one that never had wishes" {
  step: Step = each(:first, :second)
  field = step.field(each(:name, :email, :message))
  is_reloaded = each(false, true)
  play(() => {
    room = open_art_room()
    tab = room.open_bowl()
    blank = tab.screen()
    room.wish(room.bowl, for_ann_then_bo(:later(march(9))))
    tab.reload()
    tab.type(field, "cy@example.com")
    wait(2s)
    tab.click("Clear my wishes")
    tab.click("Keep them")
    expect tab.value(field) == "cy@example.com"

    tab.click("Clear my wishes")
    tab.click("Clear them")
    wait(2s)
    if is_reloaded { tab.reload() }
    expect tab.screen() == blank
    tab.click("Name a second choice")
    expect tab.value(field) == ""
  })
}

test "after a decline, a maker's page follows the piece to their second choice" {
  play(() => {
    room = open_art_room()
    room.wish(room.bowl, for_ann_then_bo())
    decline(joined("Ann"), room.bowl)
    tab = room.open_bowl()
    expect tab.count(css(".first-choice .alert")) == 1
      and tab.count(css(".second-choice .alert")) == 0
    expect outcome(tab) == [
      "From now, it's offered to Bo, at bo@example.com. If they decline, it stays in the art room.",
    ]

    accept(joined("Bo"), room.bowl)
    room.hand_over(room.bowl)
    tab.reload()
    expect tab.texts(css("h2, .letter"))
      == ["It's with Bo now", "Dear Bo, with love.", "Your saved messages, on paper"]
    expect not tab.is_visible("Clear my wishes") and not tab.is_visible("Save my wishes")
  })
}

test "unticking the second choice erases the message to Bo only once May agrees" {
  play(() => {
    room = open_art_room()
    room.wish(room.bowl, for_ann_then_bo())
    tab = room.open_bowl()
    tab.type(in_first(:phone), "555 0101")
    tab.click("Name a second choice")
    tab.click("Save my wishes")
    expect room.saved_wishes() == for_ann_then_bo()
    expect tab.has_text(css("dialog"), "Your saved message to Bo will be erased")

    tab.click("Go back")
    expect room.saved_wishes() == for_ann_then_bo()
    expect not tab.is_checked("Name a second choice")
    tab.click("Name a second choice")
    expect [Field.name, Field.email, Field.message].map(field => tab.value(in_second(field)))
      == ["Bo", "bo@example.com", "Dear Bo, with love."]

    tab.click("Name a second choice")
    tab.click("Save my wishes")
    tab.click("Erase it and save")
    expect room.saved_wishes() == only_for(with_phone("Ann"))
    tab.click("Sign out")
    expect tab.is_visible("Sign in")
  })
}

// The second choice's words survive only if they move up to be the first, with that person.
test "a save with no second choice asks exactly when it would erase their saved message" {
  message = each("Dear Bo, with love.", "", " \n")
  first = each("as it was", "Bo and his words", "Bo and other words", "Cy and Bo's words")
  is_written_late = each(false, true)
  bo = Choice { ..choice("Bo"), message }
  play(() => {
    room = open_art_room()
    room.wish(
      room.bowl,
      for_both(choice("Ann"), if is_written_late { Choice { ..bo, message: "" } } else { bo }),
    )
    tab = room.open_bowl()
    tab.click("Name a second choice")
    if first != "as it was" {
      fill_in(tab, :first, if first.starts_with("Bo") { "Bo" } else { "Cy" })
      tab.type("Your message to them", if first == "Bo and other words" { "Hi" } else { message })
      if tab.count(in_first(:confirmation)) == 1 { tab.click(in_first(:confirmation)) }
    }

    if is_written_late { room.wish(room.bowl, for_both(choice("Ann"), bo)) }
    wait(5s)
    tab.click("Save my wishes")
    if tab.is_visible("Keep mine") {
      for button in ["Keep mine", "Save my wishes"] { tab.click(button) }
    }

    would_erase = not message.is_blank() and first != "Bo and his words"
    expect tab.count(css("dialog"), showing: "to Bo will be erased")
      == if would_erase { 1 } else { 0 }
    expect room.saved_wishes()?.second == if would_erase { some(copy bo) } else { none }
  })
}

test "agreeing to erase one message doesn't erase another that was saved meanwhile" {
  play(() => {
    room = open_art_room()
    room.wish(room.bowl, for_ann_then_bo())
    tab = room.open_bowl()
    tab.click("Name a second choice")
    tab.click("Save my wishes")
    room.wish(room.bowl, for_both(choice("Ann"), choice("Cy")))
    wait(5s)
    tab.click("Erase it and save")
    expect room.saved_wishes()?.second == choice("Cy")
  })
}

test "the longest message is saved whole, and a longer one is refused but stays in its box" {
  (longest, too_long) = ("é".repeat(10_000), "é".repeat(10_001))
  play(() => {
    room = open_art_room()
    room.wish(room.bowl, only_for(choice("Ann")))
    tab = room.open_bowl()
    tab.type("Your message to them", too_long)
    tab.click("Save my wishes")
    expect tab.is_visible("Keep the message to 10,000 characters.")
    expect tab.value("Your message to them") == too_long
    expect room.saved_wishes() == only_for(choice("Ann"))
    tab.type("Your message to them", longest)
    tab.click("Save my wishes")
    expect room.saved_wishes()?.first.message == longest
  })
}
