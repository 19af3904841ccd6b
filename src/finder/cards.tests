// The order of the finder's cards, and what each says, draws and plays.
import calls { Edit, Seen }
import test_tabs { css, open_tab, role, wait }
import server/scenarios { kill, start }
import ../helpers/accounts { joined, signed_in }
import ../helpers/screens { cards, for_each_note, open_long_shots }
import ../helpers/shops { Shop, chorus, entry, ode, sample_shop, shop_with_chorus, twinkle }
import ../main { play }
import ../pieces { Details }
import ../reservations
import ../themes

const short_study = Details {
  title: "Short Study",
  composer: "Anon",
  notes: "C4 C4 D4 E4 E4 D4 C4 D4",
}

// Returns the id of Short Study, which is entered after the samples.
fn load_samples_and_short_study() -> Text {
  sample_shop().seller.send(Server.pieces.add(short_study))
}

test "a long match with a slip beats a short one with none, in any key" with scenarios, test_tabs {
  play(() => {
    (id, tab) = (load_samples_and_short_study(), open_tab("/?tune=SUUSDDUDSUUSDS"))
    listed: List<Text> = ["Ode to Joy: 1 slip", "Short Study: First 7 presses match"]
    expect cards(tab) == listed
    in_f = Details { ..short_study, notes: "F4 F4 G4 A4 A4 G4 F4 G4" }
    _ = signed_in("admin").send(Server.pieces.change(id, Edit.of(short_study, in_f)))
    tab.reload()
    expect cards(tab) == listed
  })
}

test "fewer slips win a tie in the score, until one more press breaks it"
    with scenarios, test_tabs {
  play(() => {
    (_, tab) = (load_samples_and_short_study(), open_tab("/?tune=SUUSDDUDSUU"))
    expect cards(tab) == ["Short Study: First 7 presses match", "Ode to Joy: 1 slip"]
    tab.click("Same")
    expect cards(tab) == ["Ode to Joy: 1 slip", "Short Study: First 7 presses match"]
  })
}

test "a match is exact if every press was compared, and none slipped" with scenarios, test_tabs {
  play(() => {
    (_, tab) = (load_samples_and_short_study(), open_tab("/?tune=SUUSDDU"))
    expect cards(tab) == ["Short Study: Exact match", "Ode to Joy: 1 slip"]
    tab.visit("/?tune=SUUSDDDDSUUSDS")
    expect cards(tab) == ["Ode to Joy: Exact match"]
    expect open_long_shots(tab) == ["Short Study: 1 slip"]
    tab.click("Up")
    expect cards(tab) == ["Ode to Joy: First 14 presses match"]
    expect open_long_shots(tab) == ["Short Study: 1 slip"]
  })
}

test "a result says where the slip was, and colors that note" with scenarios, test_tabs {
  play(() => {
    _ = signed_in("admin").send(Server.pieces.add(twinkle))
    tab = open_tab("/?tune=SUSDSDDS")
    expect tab.is_visible("Note 5 doesn't go the way you pressed.")
    expect for_each_note(tab, ".ink-slipped") == "....1........."
    expect tab.count(css(".ink-matched")) == 8 and tab.count(css(".ink-unreached")) == 5
    tab.visit("/?tune=SUUSDDS")
    expect tab.is_visible("You may have left out note 4.")
    tab.visit("/?tune=SUDSUSDD")
    expect tab.is_visible("You may have pressed once too often before note 4.")
    expect tab.count(css(".ink-matched")) == 8 and tab.count(css(".ink-unreached")) == 6
    tab.visit("/?tune=DDDDDD")
    expect tab.has_text(css(".empty"), "Nothing on our shelves begins like that.")
  })
}

// ## Later themes and later notes

test "a chorus finds its piece in any key, and removing it leaves a reservation alone"
    with scenarios, test_tabs {
  set_time_limit(120s)
  play(() => {
    (Shop { seller, piece_id, .. }, ann) = (shop_with_chorus(), joined("ann"))
    tab = ann.open_tab("/?tune=SDDDDDUUUD")
    listed: List<Text> = ["Greensleeves (Chorus): Exact match", "Canon in D: 1 slip"]
    expect cards(tab) == listed and tab.is_visible(role(:img, "Notes: {chorus.notes}"))
    kill()
    start([])
    tab.reload()
    expect cards(tab) == listed

    in_c = themes.Details {
      ..chorus,
      notes: "C5 C5 B4 A4 G4 E4 C4 D4 E4 F4 D4 D4 C#4 D4 E4 C#4 A3",
    }

    id = entry(piece_id).themes[1].id
    _ = seller.send(Server.themes.change(piece_id, id, Edit.of(chorus, in_c)))
    tab.reload()
    expect cards(tab) == listed

    tab.type("I play", "violin")
    tab.click(css(".match:first-of-type .action button"))
    (held, offers) = (ann.send(Server.reservations.mine()), entry(piece_id).offers)
    expect held.map(it => (it.terms.title, it.status)) == [("Greensleeves", :asked)]
    seller.send(Server.themes.remove(piece_id, Seen.of(entry(piece_id).themes[1])))
    tab.reload()
    expect cards(tab) == ["Canon in D: 1 slip"]
    expect ann.send(Server.reservations.mine()) == held and entry(piece_id).offers == offers
  })
}

test "the middle of a tune is found from the tenth press" with scenarios, test_tabs {
  play(() => {
    _ = shop_with_chorus()
    (tab, hint) = (open_tab("/"), "The middle of a tune needs at least ten presses.")
    expect tab.is_visible(hint) and tab.screen().contains("Hum any part of the tune")
    tab.visit("/?tune=DDDDSUUSD")
    expect cards(tab).is_empty() and tab.is_visible(hint)
    expect tab.has_text(css(".empty"), "If it's from the middle of a tune, keep going.")
    tab.click("Same")
    expect cards(tab) == ["Ode to Joy (Opening, from note 5): Exact match"]
    expect not tab.is_visible(hint)
    expect for_each_note(tab, ".ink-unreached") == "1111..........."
    expect for_each_note(tab, ".ink-matched") == "....11111111111"
    for button in ["Same", "Up", "Up"] { tab.click(button) }
    expect cards(tab) == ["Ode to Joy (Opening, from note 5): First 10 presses match"]
  })
}

test "a result is played from its starting note, until the match moves" with scenarios, test_tabs {
  set_time_limit(120s)
  play(() => {
    _ = shop_with_chorus()
    tab = open_tab("/?tune=DDDDSUUSDS")
    tab.click("Listen: Ode to Joy")
    expect for_each_note(tab, ".sounding") == "....1.........."
    wait(5500ms)
    expect for_each_note(tab, ".sounding") == "..............1"
    wait(1s)
    expect tab.is_visible("Listen: Ode to Joy")

    for button in ["Listen: Ode to Joy", "Same"] { tab.click(button) }
    expect tab.is_visible("Stop: Ode to Joy")
    tab.click("Start over")
    expect tab.is_visible("Listen: Ode to Joy") and tab.count(css(".sounding")) == 0
  })
}

test "a match from a later note may have a slip, which goes by the theme's own note numbers"
    with scenarios, test_tabs {
  play(() => {
    _ = shop_with_chorus()
    (tab, ode_from_3) = (open_tab("/?tune=USDDDDSUUSDS"), "Ode to Joy (Opening, from note 3)")
    expect cards(tab) == ["{ode_from_3}: Exact match"]
    tab.visit("/?tune=USDDUDSUUSDS")
    expect cards(tab) == ["{ode_from_3}: 1 slip"]
    expect tab.texts(css(".slips")) == ["Note 8 doesn't go the way you pressed."]
    expect for_each_note(tab, ".ink-slipped") == ".......1......."
    tab.visit("/?tune=USDDDDSUDUSDS")
    expect cards(tab) == ["{ode_from_3}: 1 slip"]
    expect tab.texts(css(".slips")) == ["You may have pressed once too often before note 12."]
    tab.visit("/?tune=USDDDSUUSDS")
    expect cards(tab) == ["{ode_from_3}: 1 slip", "Largo from the New World Symphony: 2 slips"]
    tab.visit("/?tune=USDDUDSUUUDS")
    expect cards(tab).is_empty() and tab.has_text(css(".empty"), "Nothing on our shelves goes like")
  })
}

test "a piece is listed once, by its best match" with scenarios, test_tabs {
  play(() => {
    _ = shop_with_chorus()
    tab = open_tab("/?tune=DDDDUUUDSDUU")
    expect cards(tab) == ["Greensleeves (Opening, from note 5): Exact match"]
    expect open_long_shots(tab) == ["Morning Mood: 2 slips"]
    tab.visit("/?tune=DDDDDUUUDSDU")
    expect cards(tab) == ["Greensleeves (Chorus, from note 2): Exact match"]
    expect open_long_shots(tab) == ["Canon in D: 2 slips"]
    tab.visit("/?tune=UUUUDDDDUUUD")
    expect cards(tab)[0] == "Greensleeves (Opening): Exact match"
  })
}

test "an exact match from a later note can come below a short theme" with scenarios, test_tabs {
  play(() => {
    study = Details { title: "Little Study", composer: "Anon", notes: "A4 G4 F4 E4 D4 D4 E4 F4 F4" }
    _ = shop_with_chorus().seller.send(Server.pieces.add(study))
    expect cards(open_tab("/?tune=DDDDSUUSDS"))
      == ["Little Study: First 8 presses match", "Ode to Joy (Opening, from note 5): Exact match"]
  })
}

test "one more note lets a match start at the second, with no reload" with scenarios, test_tabs {
  play(() => {
    seller = signed_in("admin")
    descent = Details { ..ode, title: "Descent", notes: "C5 C5 B4 A4 G4 G4 F4 E4 D4 D4 C4" }
    id = seller.send(Server.pieces.add(descent))
    tab = open_tab("/?tune=DDDSDDDSDD")
    expect cards(tab) == ["Descent: 1 slip"]
    expect tab.texts(css(".slips")) == ["You may have left out note 2."]

    longer = Details { ..descent, notes: "{descent.notes} B3" }
    _ = seller.send(Server.pieces.change(id, Edit.of(descent, longer)))
    wait(5s)
    expect cards(tab) == ["Descent (Opening, from note 2): Exact match"]
  })
}
