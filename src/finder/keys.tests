// Pressing out a tune, with the buttons and with the arrow keys.
import test_tabs { css, open_tab, wait }
import server/scenarios
import ../helpers/accounts { joined, signed_in }
import ../helpers/shops { ode, sample_shop, shop_with }
import ../main { play }
import ../pieces

test "a visitor narrows the list with the buttons and the keys" with scenarios, test_tabs {
  play(() => {
    _ = sample_shop()
    tab = open_tab("/")
    expect tab.is_visible("18 pieces to choose from")
    tab.click("Page 3")
    expect tab.texts(css("h3"))[0] == "The Entertainer"
    for button in ["Same", "Up", "Down", "Undo", "Up"] { tab.click(button) }
    for key in ["right", "up", "backspace", "down", "down"] { tab.press(key) }
    wait(1s)
    expect tab.address() == "/?tune=SUUSDD" and tab.is_visible("Where does note 8 go?")
    expect tab.texts(css("h3")) == ["Ode to Joy", "Twinkle, Twinkle, Little Star"]
    expect tab.texts(css(".rank")) == ["1", "2"] and tab.is_visible("2 pieces could be it")
    expect tab.texts(css(".verdict")) == ["Exact match", "1 slip"]
    for i, y in [78, 78, 60, 42, 42, 60, 78] {
      expect tab.attribute(css(".shape circle:nth-of-type({i + 1})"), "cy") == "{y}"
    }

    tab.type("I play", "violin")
    tab.type("My level", "easy")
    expect tab.texts(css(".suggested .name")) == ["Open Strings"]
    expect tab.texts(css(".more")) == ["See all 6 editions", "See all 5 editions"]
    tab.click("Start over")
    expect tab.is_visible("18 pieces to choose from")
  })
}

test "no press is lost to a quick finger or a slow connection" with scenarios, test_tabs {
  play(() => {
    _ = signed_in("admin").send(Server.pieces.add(ode))
    tab = open_tab("/")
    tab.set_network(:late_reply(3s), only: "/_calls/finder/search")
    tab.click("Same")
    tab.double_click("Up")
    expect tab.is_visible("Where does note 5 go?")
    wait(10s)
    expect tab.address() == "/?tune=SUU" and tab.count(css(".ink-matched")) == 4
  })
}

test "the arrow keys work at once after a link to the finder is clicked there"
    with scenarios, test_tabs {
  link = each("Find a tune", "Name That Piece")
  play(() => {
    tab = open_tab("/")
    for key in ["right", "up"] { tab.press(key) }
    tab.click(link)
    for key in ["down", "down"] { tab.press(key) }
    wait(1s)
    expect tab.address() == "/?tune=DD"
  })
}

test "the arrow keys work from every link and button, in the header too" with scenarios, test_tabs {
  set_time_limit(120s)
  play(() => {
    _ = shop_with(1)
    for tab in [open_tab("/"), signed_in("admin").open_tab("/")] {
      names = tab.texts(css("a[href], button:enabled:not([aria-haspopup])"))
      expect names.has("Catalog") and names.has("Ode to Joy")
      for name in names {
        tab.focus(css("a[href], button", text: name))
        for key in ["up", "right", "up", "backspace", "down"] { tab.press(key) }
        expect (name, tab.address()) == (name, "/?tune=USD")
        tab.click("Start over")
      }
    }
  })
}

test "presses after a link to the finder start afresh, however slow the server is"
    with scenarios, test_tabs {
  earlier = each("", "D", "DD", "SU")
  play(() => {
    _ = signed_in("admin").send(Server.pieces.add(ode))
    tab = open_tab("/?tune={earlier}")
    tab.set_network(:late_reply(3s), only: "/_calls/finder/search")
    tab.click("Find a tune")
    for key in ["down", "down"] { tab.press(key) }
    expect tab.attribute(css(".shape"), "aria-label") == "Your tune: down, down"
    wait(10s)
    expect tab.address() == "/?tune=DD" and tab.is_visible("0 pieces could be it")
  })
}

test "lists of choices, menus, dialogs and other screens keep the arrow keys"
    with scenarios, test_tabs {
  play(() => {
    (visitor, ann) = (open_tab("/?tune=S"), joined("ann").open_tab("/?tune=S"))
    keys = ["right", "up", "down", "backspace", "down"]
    for list in ["I play", "My level"] {
      for key in keys { visitor.press_in(list, key) }
    }

    visitor.click("Sign in or join")
    for key in keys { visitor.press_in("Create an account", key) }
    ann.press_in("Account menu", "down")
    for key in keys { ann.press(key) }
    expect ann.is_focused("Sign out")
    expect visitor.address() == "/?tune=S" and ann.address() == "/?tune=S"

    visitor.press("escape")
    visitor.press("up")
    expect visitor.address() == "/?tune=SU"

    ann.press("escape")
    ann.click("Catalog")
    for key in keys { ann.press_in("Find a tune", key) }
    expect ann.address() == "/pieces"
    ann.click("Find a tune")
    expect ann.address() == "/"
  })
}

test "the buttons stop at sixty presses" with scenarios, test_tabs {
  play(() => {
    tab = open_tab("/?tune={"U".repeat(59)}")
    tab.click("Up")
    expect tab.is_disabled("Up") and tab.is_visible("That's plenty to go on.")
  })
}
