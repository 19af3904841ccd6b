import test_tabs { css, open_tab, wait }
import server/scenarios
import ../share/editions { Description }
import ./helpers/accounts { signed_in }
import ./helpers/screens { for_each_note, part_of_note }
import ./helpers/shops { Shop, ode, shop_with }
import ./main { play }
import ./pieces { Details }

test "a new shop's catalog says that it's empty" with scenarios, test_tabs {
  set_time_limit(120s)
  play(() => {
    expect open_tab("/pieces").is_visible("The shop hasn't entered any pieces yet.")
  })
}

test "a visitor reads a piece's opening on the staff" with scenarios, test_tabs {
  set_time_limit(120s)
  play(() => {
    study = Details { ..ode, notes: "E4/1 F5/2 C4 A3. C6/8 F#4/16 F4 Bb4 F4" }
    _ = signed_in("admin").send(Server.pieces.add(study))
    tab = open_tab("/pieces")
    tab.click("Ode to Joy")
    for i, y in [40, 0, 50, 60, -20, 35, 35, 20, 35] {
      expect tab.attribute(part_of_note(i, ".body"), "transform") == "translate(0 {y})"
    }

    expect for_each_note(tab, ".ledger") == "..122...."
    expect for_each_note(tab, ".hollow") == "11......."
    expect for_each_note(tab, "circle") == "...1....."
    expect for_each_note(tab, ".flag") == "....12..."
    expect for_each_note(tab, ".sign-sharp") == ".....1..."
    expect for_each_note(tab, ".sign-natural") == "......1.."
    expect for_each_note(tab, ".sign-flat") == ".......1."
  })
}

test "listening lights each note in turn, until it's stopped or left" with scenarios, test_tabs {
  set_time_limit(120s)
  play(() => {
    tab = open_tab("/pieces/{signed_in("admin").send(Server.pieces.add(ode))}")
    tab.click("Listen: Ode to Joy")
    expect for_each_note(tab, ".sounding") == "1.............."
    wait(1200ms)
    expect for_each_note(tab, ".sounding") == "..1............"
    tab.click("Stop: Ode to Joy")
    wait(1s)
    expect tab.count(css(".sounding")) == 0
    for target in ["Listen: Ode to Joy", "Find a tune"] { tab.click(target) }
    expect tab.is_visible("Listen: Ode to Joy")
  })
}

fn shop_with_six_editions() -> Shop {
  shop = shop_with(3)
  _ = shop.add_edition(Description { name: "Dear", level: :easy, price: 9.00 }, 2)
  _ = shop.add_edition(Description { name: "Cheap", level: :easy, price: 6.25 }, 1)
  _ = shop.add_edition(Description { name: "Sold Out", level: :intermediate, price: 7.00 }, 0)
  _ = shop.add_edition(Description { name: "Hard", level: :advanced, price: 1.00 }, 4)
  _ = shop.add_edition(
    Description { name: "Bowed", instrument: :violin, level: :intermediate, price: 2.00 },
    4,
  )

  shop
}

test "a player is shown the editions at their level, and the best one in stock is suggested"
    with scenarios, test_tabs {
  play(() => {
    tab = open_tab("/pieces/{shop_with_six_editions().piece_id}")
    expect tab.count(css(".playable li")) == 6 and not tab.is_visible("Suggested for you")
    tab.type("I play", "piano")
    tab.type("My level", "intermediate")
    tab.reload()
    expect tab.texts(css(".suggested .name")) == ["Cheap"] and tab.is_visible("Suggested for you")
    expect tab.texts(css(".playable .name")) == ["First Steps", "Dear", "Cheap", "Sold Out"]
    expect tab.texts(css(".playable .price")) == ["$4.50", "$9.00", "$6.25", "$7.00"]
    expect tab.texts(css(".playable .stock"))
      == ["3 available", "2 available", "Last copy", "None available"]
    expect tab.texts(css(".others .name")) == ["Hard", "Bowed"]
    tab.type("I play", "oboe")
    expect tab.is_visible("We have no edition of this for your instrument and level.")
  })
}

test "an instrument or a level alone narrows the list, but nothing is suggested"
    with scenarios, test_tabs {
  play(() => {
    tab = open_tab("/pieces/{shop_with_six_editions().piece_id}")
    tab.type("I play", "piano")
    expect tab.texts(css(".playable .name")) == ["First Steps", "Dear", "Cheap", "Sold Out", "Hard"]
    expect tab.texts(css(".others .name")) == ["Bowed"] and not tab.is_visible("Suggested for you")

    tab.type("I play", "")
    tab.type("My level", "intermediate")
    not_too_hard: List<Text> = ["First Steps", "Dear", "Cheap", "Sold Out", "Bowed"]
    expect tab.texts(css(".playable .name")) == not_too_hard
    expect tab.texts(css(".others .name")) == ["Hard"] and not tab.is_visible("Suggested for you")

    tab.visit("/?tune=SUUS")
    expect tab.texts(css(".playable .name")) == not_too_hard
    tab.type("My level", "")
    expect tab.count(css(".playable")) == 0 and tab.is_visible("See all 6 editions")
    tab.type("I play", "violin")
    expect tab.texts(css(".playable .name")) == ["Bowed"]
      and not tab.is_visible("Suggested for you")
  })
}
