// Follows the example in README.md, on one device.
import test_tabs { css, open_tab }
import server/scenarios { checkpoint }
import ./account { join_by_form, mailed_code, sign_in_by_form }
import ./form_fields { fill_in, straight_away }
import ./main { play }

test "a bowl goes from its listing to its handover, as README.md shows" with scenarios, test_tabs {
  play(() => {
    (tab, since) = (open_tab("/"), checkpoint())
    sign_in_by_form(tab, "admin", "a-password")
    for button in ["People", "Invite someone"] { tab.click(button) }
    tab.type("Their name", "May")
    tab.type("Their email", "may@example.com")
    for button in ["Invite", "Pieces", "List a piece"] { tab.click(button) }
    tab.type("Maker", "May (may@example.com)")
    tab.type("Title", "Blue bowl")
    tab.type("Kind of work", "Pottery")
    tab.click("Add to the list")

    tab.visit("/reset#{mailed_code("may", since)}")
    tab.type("Password", "mays-password")
    for button in ["Set password", "Sign in with it"] { tab.click(button) }
    sign_in_by_form(tab, "may", "mays-password")
    tab.click("Blue bowl")
    fill_in(tab, :first, "Ann")
    for button in [straight_away, "Save my wishes", "Sign out"] { tab.click(button) }

    join_by_form(tab, "ann")
    tab.click("Blue bowl")
    expect tab.texts(css(".letter")) == ["Dear Ann, with love."]
    for button in ["Accept", "Sign out"] { tab.click(button) }

    sign_in_by_form(tab, "admin", "a-password")
    expect tab.texts(css(".to-hand-over .piece-title")) == ["Blue bowl"]
    for button in ["Hand over Blue bowl", "It's handed over", "Pieces"] { tab.click(button) }
    expect tab.texts(css("tbody .badge")) == ["Handed over"]
  })
}
