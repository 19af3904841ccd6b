import calls { Edit, Seen }
import test_tabs { BoundingBox, BrowserTab, css, open_blank_tab, open_tab, role, wait }
import server/scenarios { TestClient, anonymous, kill, start }
import ./helpers/accounts { joined, signed_in }
import ./helpers/screens { buttons, cards, for_each_note, is_in_view, open_long_shots, outline }
import ./helpers/shops {
  Shop, chorus, entry, fur_elise, id_of_piece, ode, sample_shop, shop_with, shop_with_chorus,
  twinkle,
}
import ./main { play }
import ./pieces { Details }
import ./themes
import ./reservations

// Gives the titles from every page, with the long shots last.
fn titles_found(presses: Str) -> List<Text> {
  var titles = List<Text>(), group = Group.likely, page = 1
  loop {
    results = anonymous().send(Server.finder.search(presses, page, group: group))
    titles.append(results.found.map(found => found.entry.title))
    if page < results.page_count {
      page += 1
    } else if group is :likely and results.long_shot_count > 0 {
      group = :long_shots
      page = 1
    } else {
      return titles
    }
  }
}

// Every way to get one press wrong, leave one out or add one.
fn with_one_mistake(meant: Str) -> List<Text> {
  var attempts = List<Text>()
  for at in 0..meant.size {
    attempts.push("{meant[..at]}{meant[at + 1..]}")
    for press in ["U", "S", "D"] {
      attempts.push("{meant[..at]}{press}{meant[at + 1..]}")
      attempts.push("{meant[..at]}{press}{meant[at..]}")
    }
  }

  attempts
}

test "no single mistake drops the right piece" with scenarios {
  play(() => {
    _ = sample_shop()
    for meant in ["D", "DUDUD", "DUDUDUDDDUUUDUUU"] {
      for presses in with_one_mistake(meant) { expect titles_found(presses).has("Für Elise") }
    }
  })
}

test "no single mistake drops a piece, from its chorus or from a later note" with scenarios {
  play(() => {
    _ = shop_with_chorus()
    for meant in ["SDDD", "UUUDSDUUDD", "DDDDUUUDSDU"] {
      for presses in with_one_mistake(meant) {
        if presses.size >= 10 or meant == "SDDD" {
          expect titles_found(presses).has("Greensleeves")
        }
      }
    }
  })
}

test "the right piece isn't crowded out by pages of closer ones" with scenarios {
  play(() => {
    seller = signed_in("admin")
    _ = seller.send(Server.pieces.add(ode))
    closer = List.filled_by(12, i => "Variation {i + 1}")
    for title in closer {
      _ = seller.send(Server.pieces.add(Details { ..twinkle, title }))
    }

    expect titles_found("SUSUSDD") == closer + ["Ode to Joy"]

    last_page = anonymous().send(Server.finder.search("SUSUSDD", Int.max_value()))
    expect last_page.page == 3
      and last_page.total == 13
      and last_page.found.map(it => it.rank) == [13]
    expect anonymous().send(Server.finder.search("SUSUSDD", -5)).page == 1
  })
}

test "a page holds six pieces, and only an empty search has an empty page" with scenarios {
  (count, sizes) = each((0, "0"), (6, "6"), (7, "6 1"), (12, "6 6"))
  play(() => {
    seller = signed_in("admin")
    for _ in 0..count { _ = seller.send(Server.pieces.add(ode)) }
    page_count = seller.send(Server.finder.search("SUU", 1)).page_count
    pages = List.filled_by(page_count, i => seller.send(Server.finder.search("SUU", i + 1)))
    expect pages.map(page => "{page.found.size}").join(" ") == sizes
  })
}

test "rewriting a piece in another key doesn't move it, even if its title names the key"
    with scenarios {
  play(() => {
    seller = signed_in("admin")
    in_c = Details { ..twinkle, title: "Air in C", notes: "C4 C4 G4 G4 A4 A4 G4 F4" }
    in_d = Details { ..twinkle, title: "Air in D", notes: "D4 D4 A4 A4 B4 B4 A4 G4" }
    in_e = Details { ..twinkle, title: "Air in E", notes: "E5 E5 B5 B5 C#6 C#6 B5 A5" }
    id = seller.send(Server.pieces.add(in_c))
    _ = seller.send(Server.pieces.add(in_d))
    expect titles_found("SUSU") == ["Air in C", "Air in D"]
    _ = seller.send(Server.pieces.change(id, Edit.of(in_c, in_e)))
    expect titles_found("SUSU") == ["Air in E", "Air in D"]
  })
}

// ## Through the page

test "a visitor narrows the list with the buttons and the keys" with scenarios, test_tabs {
  play(() => {
    _ = sample_shop()
    tab = open_tab("/")
    expect tab.is_visible("18 pieces to choose from")
    tab.click("Page 3")
    expect tab.texts(css("h3"))[0] == "The Entertainer"
    for button in ["Same", "Up", "Down", "Undo", "Up"] { tab.click(button) }
    for key in ["right", "up", "backspace", "down", "down"] { tab.press(key) }
    wait(1s)
    expect tab.address() == "/?tune=SUUSDD" and tab.is_visible("Where does note 8 go?")
    expect tab.texts(css("h3")) == ["Ode to Joy", "Twinkle, Twinkle, Little Star"]
    expect tab.texts(css(".rank")) == ["1", "2"] and tab.is_visible("2 pieces could be it")
    expect tab.texts(css(".verdict")) == ["Exact match", "1 slip"]
    for i, y in [78, 78, 60, 42, 42, 60, 78] {
      expect tab.attribute(css(".shape circle:nth-of-type({i + 1})"), "cy") == "{y}"
    }

    tab.type("I play", "violin")
    tab.type("My level", "easy")
    expect tab.texts(css(".suggested .name")) == ["Open Strings"]
    expect tab.texts(css(".more")) == ["See all 6 editions", "See all 5 editions"]
    tab.click("Start over")
    expect tab.is_visible("18 pieces to choose from")
  })
}

const short_study = Details {
  title: "Short Study",
  composer: "Anon",
  notes: "C4 C4 D4 E4 E4 D4 C4 D4",
}

// Returns the id of Short Study, which is entered after the samples.
fn load_samples_and_short_study() -> Text {
  sample_shop().seller.send(Server.pieces.add(short_study))
}

test "a long match with a slip beats a short one with none, in any key" with scenarios, test_tabs {
  play(() => {
    (id, tab) = (load_samples_and_short_study(), open_tab("/?tune=SUUSDDUDSUUSDS"))
    listed: List<Text> = ["Ode to Joy: 1 slip", "Short Study: First 7 presses match"]
    expect cards(tab) == listed
    in_f = Details { ..short_study, notes: "F4 F4 G4 A4 A4 G4 F4 G4" }
    _ = signed_in("admin").send(Server.pieces.change(id, Edit.of(short_study, in_f)))
    tab.reload()
    expect cards(tab) == listed
  })
}

test "fewer slips win a tie in the score, until one more press breaks it"
    with scenarios, test_tabs {
  play(() => {
    (_, tab) = (load_samples_and_short_study(), open_tab("/?tune=SUUSDDUDSUU"))
    expect cards(tab) == ["Short Study: First 7 presses match", "Ode to Joy: 1 slip"]
    tab.click("Same")
    expect cards(tab) == ["Ode to Joy: 1 slip", "Short Study: First 7 presses match"]
  })
}

test "a match is exact if every press was compared, and none slipped" with scenarios, test_tabs {
  play(() => {
    (_, tab) = (load_samples_and_short_study(), open_tab("/?tune=SUUSDDU"))
    expect cards(tab) == ["Short Study: Exact match", "Ode to Joy: 1 slip"]
    tab.visit("/?tune=SUUSDDDDSUUSDS")
    expect cards(tab) == ["Ode to Joy: Exact match"]
    expect open_long_shots(tab) == ["Short Study: 1 slip"]
    tab.click("Up")
    expect cards(tab) == ["Ode to Joy: First 14 presses match"]
    expect open_long_shots(tab) == ["Short Study: 1 slip"]
  })
}

// ## Later themes and later notes

test "a chorus finds its piece in any key, and removing it leaves a reservation alone"
    with scenarios, test_tabs {
  set_time_limit(120s)
  play(() => {
    (Shop { seller, piece_id, .. }, ann) = (shop_with_chorus(), joined("ann"))
    tab = ann.open_tab("/?tune=SDDDDDUUUD")
    listed: List<Text> = ["Greensleeves (Chorus): Exact match", "Canon in D: 1 slip"]
    expect cards(tab) == listed and tab.is_visible(role(:img, "Notes: {chorus.notes}"))
    kill()
    start([])
    tab.reload()
    expect cards(tab) == listed

    in_c = themes.Details {
      ..chorus,
      notes: "C5 C5 B4 A4 G4 E4 C4 D4 E4 F4 D4 D4 C#4 D4 E4 C#4 A3",
    }

    id = entry(piece_id).themes[1].id
    _ = seller.send(Server.themes.change(piece_id, id, Edit.of(chorus, in_c)))
    tab.reload()
    expect cards(tab) == listed

    tab.type("I play", "violin")
    tab.click(css(".match:first-of-type .action button"))
    (held, offers) = (ann.send(Server.reservations.mine()), entry(piece_id).offers)
    expect held.map(it => (it.terms.title, it.status)) == [("Greensleeves", :asked)]
    seller.send(Server.themes.remove(piece_id, Seen.of(entry(piece_id).themes[1])))
    tab.reload()
    expect cards(tab) == ["Canon in D: 1 slip"]
    expect ann.send(Server.reservations.mine()) == held and entry(piece_id).offers == offers
  })
}

test "the middle of a tune is found from the tenth press" with scenarios, test_tabs {
  play(() => {
    _ = shop_with_chorus()
    (tab, hint) = (open_tab("/"), "The middle of a tune needs at least ten presses.")
    expect tab.is_visible(hint) and tab.screen().contains("Hum any part of the tune")
    tab.visit("/?tune=DDDDSUUSD")
    expect cards(tab).is_empty() and tab.is_visible(hint)
    expect tab.has_text(css(".empty"), "If it's from the middle of a tune, keep going.")
    tab.click("Same")
    expect cards(tab) == ["Ode to Joy (Opening, from note 5): Exact match"]
    expect not tab.is_visible(hint)
    expect for_each_note(tab, ".ink-unreached") == "1111..........."
    expect for_each_note(tab, ".ink-matched") == "....11111111111"
    for button in ["Same", "Up", "Up"] { tab.click(button) }
    expect cards(tab) == ["Ode to Joy (Opening, from note 5): First 10 presses match"]
  })
}

test "a result is played from its starting note, until the match moves" with scenarios, test_tabs {
  set_time_limit(120s)
  play(() => {
    _ = shop_with_chorus()
    tab = open_tab("/?tune=DDDDSUUSDS")
    tab.click("Listen: Ode to Joy")
    expect for_each_note(tab, ".sounding") == "....1.........."
    wait(5500ms)
    expect for_each_note(tab, ".sounding") == "..............1"
    wait(1s)
    expect tab.is_visible("Listen: Ode to Joy")

    for button in ["Listen: Ode to Joy", "Same"] { tab.click(button) }
    expect tab.is_visible("Stop: Ode to Joy")
    tab.click("Start over")
    expect tab.is_visible("Listen: Ode to Joy") and tab.count(css(".sounding")) == 0
  })
}

test "a match from a later note may have a slip, which goes by the theme's own note numbers"
    with scenarios, test_tabs {
  play(() => {
    _ = shop_with_chorus()
    (tab, ode_from_3) = (open_tab("/?tune=USDDDDSUUSDS"), "Ode to Joy (Opening, from note 3)")
    expect cards(tab) == ["{ode_from_3}: Exact match"]
    tab.visit("/?tune=USDDUDSUUSDS")
    expect cards(tab) == ["{ode_from_3}: 1 slip"]
    expect tab.texts(css(".slips")) == ["Note 8 doesn't go the way you pressed."]
    expect for_each_note(tab, ".ink-slipped") == ".......1......."
    tab.visit("/?tune=USDDDDSUDUSDS")
    expect cards(tab) == ["{ode_from_3}: 1 slip"]
    expect tab.texts(css(".slips")) == ["You may have pressed once too often before note 12."]
    tab.visit("/?tune=USDDDSUUSDS")
    expect cards(tab) == ["{ode_from_3}: 1 slip", "Largo from the New World Symphony: 2 slips"]
    tab.visit("/?tune=USDDUDSUUUDS")
    expect cards(tab).is_empty() and tab.has_text(css(".empty"), "Nothing on our shelves goes like")
  })
}

test "a piece is listed once, by its best match" with scenarios, test_tabs {
  play(() => {
    _ = shop_with_chorus()
    tab = open_tab("/?tune=DDDDUUUDSDUU")
    expect cards(tab) == ["Greensleeves (Opening, from note 5): Exact match"]
    expect open_long_shots(tab) == ["Morning Mood: 2 slips"]
    tab.visit("/?tune=DDDDDUUUDSDU")
    expect cards(tab) == ["Greensleeves (Chorus, from note 2): Exact match"]
    expect open_long_shots(tab) == ["Canon in D: 2 slips"]
    tab.visit("/?tune=UUUUDDDDUUUD")
    expect cards(tab)[0] == "Greensleeves (Opening): Exact match"
  })
}

test "an exact match from a later note can come below a short theme" with scenarios, test_tabs {
  play(() => {
    study = Details { title: "Little Study", composer: "Anon", notes: "A4 G4 F4 E4 D4 D4 E4 F4 F4" }
    _ = shop_with_chorus().seller.send(Server.pieces.add(study))
    expect cards(open_tab("/?tune=DDDDSUUSDS"))
      == ["Little Study: First 8 presses match", "Ode to Joy (Opening, from note 5): Exact match"]
  })
}

test "one more note lets a match start at the second, with no reload" with scenarios, test_tabs {
  play(() => {
    seller = signed_in("admin")
    descent = Details { ..ode, title: "Descent", notes: "C5 C5 B4 A4 G4 G4 F4 E4 D4 D4 C4" }
    id = seller.send(Server.pieces.add(descent))
    tab = open_tab("/?tune=DDDSDDDSDD")
    expect cards(tab) == ["Descent: 1 slip"]
    expect tab.texts(css(".slips")) == ["You may have left out note 2."]

    longer = Details { ..descent, notes: "{descent.notes} B3" }
    _ = seller.send(Server.pieces.change(id, Edit.of(descent, longer)))
    wait(5s)
    expect cards(tab) == ["Descent (Opening, from note 2): Exact match"]
  })
}

test "a result says where the slip was, and colors that note" with scenarios, test_tabs {
  play(() => {
    _ = signed_in("admin").send(Server.pieces.add(twinkle))
    tab = open_tab("/?tune=SUSDSDDS")
    expect tab.is_visible("Note 5 doesn't go the way you pressed.")
    expect for_each_note(tab, ".ink-slipped") == "....1........."
    expect tab.count(css(".ink-matched")) == 8 and tab.count(css(".ink-unreached")) == 5
    tab.visit("/?tune=SUUSDDS")
    expect tab.is_visible("You may have left out note 4.")
    tab.visit("/?tune=SUDSUSDD")
    expect tab.is_visible("You may have pressed once too often before note 4.")
    expect tab.count(css(".ink-matched")) == 8 and tab.count(css(".ink-unreached")) == 6
    tab.visit("/?tune=DDDDDD")
    expect tab.has_text(css(".empty"), "Nothing on our shelves begins like that.")
  })
}

test "no press is lost to a quick finger or a slow connection" with scenarios, test_tabs {
  play(() => {
    _ = signed_in("admin").send(Server.pieces.add(ode))
    tab = open_tab("/")
    tab.set_network(:late_reply(3s), only: "/_calls/finder/search")
    tab.click("Same")
    tab.double_click("Up")
    expect tab.is_visible("Where does note 5 go?")
    wait(10s)
    expect tab.address() == "/?tune=SUU" and tab.count(css(".ink-matched")) == 4
  })
}

test "the arrow keys work at once after a link to the finder is clicked there"
    with scenarios, test_tabs {
  link = each("Find a tune", "Name That Piece")
  play(() => {
    tab = open_tab("/")
    for key in ["right", "up"] { tab.press(key) }
    tab.click(link)
    for key in ["down", "down"] { tab.press(key) }
    wait(1s)
    expect tab.address() == "/?tune=DD"
  })
}

test "the arrow keys work from every link and button, in the header too" with scenarios, test_tabs {
  set_time_limit(120s)
  play(() => {
    _ = shop_with(1)
    for tab in [open_tab("/"), signed_in("admin").open_tab("/")] {
      names = tab.texts(css("a[href], button:enabled:not([aria-haspopup])"))
      expect names.has("Catalog") and names.has("Ode to Joy")
      for name in names {
        tab.focus(css("a[href], button", text: name))
        for key in ["up", "right", "up", "backspace", "down"] { tab.press(key) }
        expect (name, tab.address()) == (name, "/?tune=USD")
        tab.click("Start over")
      }
    }
  })
}

test "presses after a link to the finder start afresh, however slow the server is"
    with scenarios, test_tabs {
  earlier = each("", "D", "DD", "SU")
  play(() => {
    _ = signed_in("admin").send(Server.pieces.add(ode))
    tab = open_tab("/?tune={earlier}")
    tab.set_network(:late_reply(3s), only: "/_calls/finder/search")
    tab.click("Find a tune")
    for key in ["down", "down"] { tab.press(key) }
    expect tab.attribute(css(".shape"), "aria-label") == "Your tune: down, down"
    wait(10s)
    expect tab.address() == "/?tune=DD" and tab.is_visible("0 pieces could be it")
  })
}

test "lists of choices, menus, dialogs and other screens keep the arrow keys"
    with scenarios, test_tabs {
  play(() => {
    (visitor, ann) = (open_tab("/?tune=S"), joined("ann").open_tab("/?tune=S"))
    keys = ["right", "up", "down", "backspace", "down"]
    for list in ["I play", "My level"] {
      for key in keys { visitor.press_in(list, key) }
    }

    visitor.click("Sign in or join")
    for key in keys { visitor.press_in("Create an account", key) }
    ann.press_in("Account menu", "down")
    for key in keys { ann.press(key) }
    expect ann.is_focused("Sign out")
    expect visitor.address() == "/?tune=S" and ann.address() == "/?tune=S"

    visitor.press("escape")
    visitor.press("up")
    expect visitor.address() == "/?tune=SU"

    ann.press("escape")
    ann.click("Catalog")
    for key in keys { ann.press_in("Find a tune", key) }
    expect ann.address() == "/pieces"
    ann.click("Find a tune")
    expect ann.address() == "/"
  })
}

test "the buttons stop at sixty presses" with scenarios, test_tabs {
  play(() => {
    tab = open_tab("/?tune={"U".repeat(59)}")
    tab.click("Up")
    expect tab.is_disabled("Up") and tab.is_visible("That's plenty to go on.")
  })
}

// ## Long shots

test "ten right presses give one piece, for any player and in any octave"
    with scenarios, test_tabs {
  play(() => {
    (seller, tab) = (sample_shop().seller, open_tab("/?tune=DUDUDUDDDU"))
    alone = "1 piece could be it | 1 | Not it? Show 2 long shots"
    expect outline(tab) == alone and cards(tab) == ["Für Elise: Exact match"]
    for (instrument, level) in [("piano", "easy"), ("trombone", "advanced")] {
      tab.type("I play", instrument)
      tab.type("My level", level)
      expect outline(tab) == alone and cards(tab) == ["Für Elise: Exact match"]
    }

    lower = Details { ..fur_elise, notes: fur_elise.notes.replace("4", "3").replace("5", "4") }
    _ = seller.send(Server.pieces.change(id_of_piece("Für Elise"), Edit.of(fur_elise, lower)))
    tab.reload()
    expect outline(tab) == alone and cards(tab) == ["Für Elise: Exact match"]
    expect open_long_shots(tab) == ["Eine kleine Nachtmusik: 2 slips", "Morning Mood: 2 slips"]
  })
}

test "a piece that's four below the best could be it, and one that's five below is a long shot"
    with scenarios, test_tabs {
  play(() => {
    (_, tab) = (sample_shop(), open_tab("/?tune=SUUSDD"))
    expect outline(tab) == "2 pieces could be it | 1 2"
    expect cards(tab) == ["Ode to Joy: Exact match", "Twinkle, Twinkle, Little Star: 1 slip"]
    tab.visit("/?tune=USDDDSUUSDS")
    expect outline(tab) == "2 pieces could be it | 1 2"
    expect cards(tab)
      == ["Ode to Joy (Opening, from note 3): 1 slip", "Largo from the New World Symphony: 2 slips"]
    tab.visit("/?tune=DDDDUUUDSD")
    expect outline(tab) == "2 pieces could be it | 1 2 | Not it? Show 1 long shot"
    expect tab.texts(css("h3")) == ["Greensleeves", "Canon in D"]
    expect open_long_shots(tab) == ["Morning Mood: 2 slips"]
  })
}

test "a long shot could be it once the best piece is removed" with scenarios, test_tabs {
  is_looking_at_long_shots = each(false, true)
  play(() => {
    (seller, tab) = (sample_shop().seller, open_tab("/?tune=DDDDUUUDSDUU"))
    expect outline(tab) == "1 piece could be it | 1 | Not it? Show 1 long shot"
    expect tab.texts(css("h3")) == ["Greensleeves"]
    if is_looking_at_long_shots { _ = open_long_shots(tab) }
    seller.send(Server.pieces.remove(Seen.of(entry(id_of_piece("Greensleeves")))))
    wait(5s)
    expect outline(tab) == "1 piece could be it | 1" and cards(tab) == ["Morning Mood: 2 slips"]
  })
}

test "a new theme that matches better makes another piece a long shot" with scenarios, test_tabs {
  play(() => {
    (seller, tab) = (sample_shop().seller, open_tab("/?tune=DDDDDUUUDSDU"))
    expect outline(tab) == "2 pieces could be it | 1 2"
    expect cards(tab) == ["Greensleeves (Opening, from note 4): 1 slip", "Canon in D: 2 slips"]
    _ = seller.send(Server.themes.add(id_of_piece("Greensleeves"), chorus))
    wait(5s)
    expect outline(tab) == "1 piece could be it | 1 | Not it? Show 1 long shot"
    expect cards(tab) == ["Greensleeves (Chorus, from note 2): Exact match"]
  })
}

test "long shots add no page to the heading's, and have pages of their own"
    with scenarios, test_tabs {
  play(() => {
    seller = sample_shop().seller
    notes = "B4 G#4 F#4 E4 F#4 G#4 B4 G#4 F#4 E4 F#4/8 G#4/8 F#4/8 G#4/8 B4 G#4 B4 C#5"
    for number in 1..=6 {
      _ = seller.send(Server.pieces.add(Details {
        title: "Study {number}",
        composer: "Anon",
        notes,
      }))
    }

    tab = open_tab("/")
    for address in ["/?tune=DUDUDUDDDU", "/?tune=DUDUDUDDDU&page=2"] {
      tab.visit(address)
      expect outline(tab) == "1 piece could be it | 1 | Not it? Show 8 long shots"
      expect cards(tab) == ["Für Elise: Exact match"] and not tab.is_visible("Page 2")
    }

    _ = open_long_shots(tab)
    expect outline(tab) == "8 long shots | 2 3 4 5 6 7 | Back to the best matches"
    tab.click("Page 2")
    expect outline(tab) == "8 long shots | 8 9 | Back to the best matches"
    tab.visit("/?tune=DUDUDUDDDU&show=long_shots&page=3")
    expect tab.texts(css("h3")) == ["Study 5", "Study 6"]
  })
}

test "a later page is measured against the best of the whole search" with scenarios, test_tabs {
  play(() => {
    seller = signed_in("admin")

    // Thirteen presses of Same give a piece one point for each note after its first.
    for score in [7, 8, 9, 9, 9, 9, 9, 9, 13] {
      _ = seller.send(Server.pieces.add(Details { ..ode, notes: "C4 ".repeat(score + 1) }))
    }

    tab = open_tab("/?tune={"S".repeat(13)}&page=2")
    expect outline(tab) == "7 pieces could be it | 7 | Not it? Show 2 long shots"
  })
}

test "the whole catalog is listed with no presses, and with one" with scenarios, test_tabs {
  play(() => {
    (_, tab) = (sample_shop(), open_tab("/?show=long_shots"))
    expect tab.is_visible("18 pieces to choose from") and tab.count(css(".other-group")) == 0
    tab.click("Up")
    expect outline(tab) == "18 pieces could be it | 1 2 3 4 5 6" and not tab.is_visible("Page 4")
    var badges = tab.texts(css(".verdict"))
    for (page, ranks) in [("Page 2", "7 8 9 10 11 12"), ("Page 3", "13 14 15 16 17 18")] {
      tab.click(page)
      expect outline(tab) == "18 pieces could be it | {ranks}"
      badges.append(tab.texts(css(".verdict")))
    }

    expect badges == List.filled(7, Text("Exact match")) + List.filled(11, Text("1 slip"))
  })
}

test "a piece that one wrong press makes a long shot is a click away" with scenarios, test_tabs {
  play(() => {
    _ = sample_shop()
    tab = open_tab("/?tune=SUDUDUDDDUUU")
    expect outline(tab) == "1 piece could be it | 1 | Not it? Show 1 long shot"
    expect cards(tab) == ["Für Elise: 1 slip"]
    listed: List<Text> = ["Jesu, Joy of Man's Desiring (Opening, from note 5): 1 slip"]
    expect open_long_shots(tab) == listed and tab.is_focused(css("#results-heading"))
    expect outline(tab) == "1 long shot | 2 | Back to the best matches"
    tab.reload()
    expect cards(tab) == listed
    tab.click("Back to the best matches")
    expect cards(tab) == ["Für Elise: 1 slip"] and tab.address() == "/?tune=SUDUDUDDDUUU"
    _ = open_long_shots(tab)
    tab.press("down")
    expect outline(tab).starts_with("1 piece could be it | 1 |")
    expect tab.address() == "/?tune=SUDUDUDDDUUUD"
  })
}

// ## The address

test "an address that was typed by hand stays as it is until the next press"
    with scenarios, test_tabs {
  play(() => {
    (_, tab) = (sample_shop(), open_tab("/?tune=suu-sdd&page=abc"))
    wait(5s)
    expect outline(tab) == "2 pieces could be it | 1 2"
    expect cards(tab) == ["Ode to Joy: Exact match", "Twinkle, Twinkle, Little Star: 1 slip"]
    expect tab.address() == "/?tune=suu-sdd&page=abc"
    tab.click("Down")
    expect tab.address() == "/?tune=SUUSDDD" and cards(tab) == ["Ode to Joy: Exact match"]
  })
}

test "once the long shots have run out, new ones don't take the screen" with scenarios, test_tabs {
  play(() => {
    (seller, tab) = (sample_shop().seller, open_tab("/?tune=SUUSDD"))
    tab.visit("/?tune=DUDUDUDDDU")
    tab.click("Not it? Show 2 long shots")
    seller.send(Server.pieces.remove(Seen.of(entry(id_of_piece("Für Elise")))))
    wait(5s)
    expect outline(tab) == "2 pieces could be it | 1 2" and tab.address() == "/?tune=DUDUDUDDDU"

    _ = seller.send(Server.pieces.add(fur_elise))
    wait(5s)
    expect outline(tab) == "1 piece could be it | 1 | Not it? Show 2 long shots"
    expect cards(tab) == ["Für Elise: Exact match"]
    tab.back()
    expect tab.address() == "/?tune=SUUSDD"
  })
}

test "a page past the last becomes the last, and stays so as the catalog grows"
    with scenarios, test_tabs {
  play(() => {
    (seller, tab) = (sample_shop().seller, open_tab("/?tune=S"))
    tab.visit("/?page=4")
    expect tab.is_visible("18 pieces to choose from") and tab.address() == "/?page=3"
    titles = tab.texts(css("h3"))
    expect titles[0] == "The Entertainer"

    _ = seller.send(Server.pieces.add(ode))
    wait(5s)
    expect tab.is_visible("19 pieces to choose from") and tab.texts(css("h3")) == titles
    tab.back()
    expect tab.address() == "/?tune=S"
  })
}

test "on a slow connection, correcting the address undoes no click" with scenarios, test_tabs {
  (button, address) = each(
    ("Back to the best matches", "/?tune=DUDUDUDDDU"),
    ("Up", "/?tune=DUDUDUDDDUU"),
    ("Find a tune", "/"),
    ("Catalog", "/pieces"),
  )

  play(() => {
    (seller, tab) = (sample_shop().seller, open_tab("/?tune=DUDUDUDDDU"))
    tab.set_network(:late_reply(1.5s), only: "/_calls/finder/search")
    tab.click("Not it? Show 2 long shots")
    wait(5s)
    expect tab.is_visible("2 long shots")

    tab.set_network(:late_reply(1.5s), only: "/_calls/")
    tab.click(button)
    seller.send(Server.pieces.remove(Seen.of(entry(id_of_piece("Für Elise")))))
    wait(10s)
    expect tab.address() == address
  })
}

test "the address is corrected after Back too" with scenarios, test_tabs {
  link = each("Find a tune", "Catalog")
  play(() => {
    (seller, tab) = (sample_shop().seller, open_tab("/?tune=DUDUDUDDDU&show=long_shots"))
    tab.click(link)
    seller.send(Server.pieces.remove(Seen.of(entry(id_of_piece("Für Elise")))))
    tab.back()
    wait(5s)
    expect outline(tab) == "2 pieces could be it | 1 2" and tab.address() == "/?tune=DUDUDUDDDU"
    tab.forward()
    expect tab.address() == if link == "Catalog" { "/pieces" } else { "/" }
  })
}

type AskedPage = Int where -1 <= it <= 3

// The best piece makes long shots of the studies, and the seventh study gives them a second page.
type Move =
  | open(group: Group, page: AskedPage)
  | other_group
  | next_page
  | back
  | toggle_best
  | toggle_seventh

type Moves = List<Move> where it.size <= 8

// Thirteen presses of Same give it this score.
fn study(title: state.Title, score: Int) -> Details {
  Details { ..ode, title, notes: "C4 ".repeat(score + 1) }
}

fn toggle(seller: TestClient, piece: Details) {
  if seller.send(Server.catalog.list()).any(it => it.title == piece.title) {
    seller.send(Server.pieces.remove(Seen.of(entry(id_of_piece(piece.title)))))
  } else {
    _ = seller.send(Server.pieces.add(piece))
  }
}

fn shown(tab: BrowserTab) -> (Group, Int) {
  is_long = tab.has_text(css("#results-heading"), "long shot")
  page = tab.texts(css(".results [aria-current]")).first()?.to_int() else 1
  (if is_long { :long_shots } else { :likely }, page)
}

fn asked(tab: BrowserTab) -> (Group, Int) {
  pairs = Map.of(
    tab.address().split('&').list(),
    pair => (Text(pair.cut('=').0), Text(pair.cut('=').1 else "")),
  )
  (
    Group.from_name(pairs.get("show") else "likely") else :likely,
    pairs.get("page")?.to_int() else 1,
  )
}

test "the address says the list and the page that are shown, and Back skips its corrections" (
  moves: Moves,
) with scenarios, test_tabs {
  set_time_limit(5m)
  play(() => {
    (seller, best, seventh) = (signed_in("admin"), study("Best", 13), study("Seventh", 8))
    for piece in [best, seventh] + List.filled(6, study("Study", 8)) {
      _ = seller.send(Server.pieces.add(piece))
    }

    tab = open_tab("/?tune=U")
    var steps_back = 0
    for move in [Move.open(:long_shots, 2)] + moves + [Move.toggle_seventh, Move.toggle_best] {
      match move {
        :open(group, page) => {
          // Each has its own presses, since opening the same address again isn't a step.
          steps_back += 1
          tab.visit("/?tune={"S".repeat(12 + steps_back)}&show={group.name}&page={page}")
        }
        :other_group => if tab.count(css(".other-group")) > 0 { tab.click(css(".other-group")) }
        :next_page => if tab.count(role(:button, "Page 2")) > 0 {
          tab.click("Page 2")
          expect shown(tab).1 == 2
        }
        :back => if steps_back > 1 {
          tab.back()
          steps_back -= 1
        }
        :toggle_best => toggle(seller, best)
        :toggle_seventh => toggle(seller, seventh)
      }

      wait(2s)
      expect asked(tab) == shown(tab)
    }

    for _ in 0..steps_back { tab.back() }
    expect tab.address() == "/?tune=U"
  })
}

// ## On a phone
// These tests click the buttons, since Chromium keeps a tapped one pressed down for some real time.

fn open_on_a_phone() -> BrowserTab {
  tab = open_blank_tab()
  tab.add_touch_screen()
  tab.resize(390, 664)
  tab.visit("/")
  tab
}

test "a phone shows the buttons and the best title together, and the buttons stay still"
    with scenarios, test_tabs {
  set_time_limit(120s)
  play(() => {
    _ = shop_with_chorus()
    tab = open_on_a_phone()
    at_first = buttons(tab)
    expect at_first.size == 3 and at_first.all(box => is_in_view(tab, box))
    for button in ["Same", "Up", "Up", "Same", "Down", "Down"] {
      tab.click(button)
      expect buttons(tab) == at_first
    }

    title = tab.bounding_box(css("h3", text: "Ode to Joy"))
    expect is_in_view(tab, title) and title.height < 35.0 and title.width > 280.0

    // These have a title of two lines, a label, no results, and the most presses.
    for presses in ["USDDDUUUDD", "DDDDSUUSDS", "SSSSSS", "U".repeat(60)] {
      tab.visit("/?tune={presses}")
      expect buttons(tab) == at_first and not tab.overflows_horizontally(css(".finder"))
      if tab.count(css("h3")) > 0 { expect is_in_view(tab, tab.bounding_boxes(css("h3"))[0]) }
    }
  })
}

test "on a phone, a press among the long shots leaves the buttons still" with scenarios, test_tabs {
  set_time_limit(120s)
  play(() => {
    (_, tab) = (sample_shop(), open_on_a_phone())
    at_first = buttons(tab)
    tab.visit("/?tune=DUDUDUDDDU&show=long_shots")
    expect buttons(tab) == at_first and not tab.overflows_horizontally(css(".finder"))
    tab.click("Up")
    expect buttons(tab) == at_first and not tab.overflows_horizontally(css(".finder"))
    expect is_in_view(tab, tab.bounding_box(css("h3", text: "Für Elise")))
  })
}

test "on a phone that has been scrolled, the buttons stay still as the results run out"
    with scenarios, test_tabs {
  set_time_limit(120s)
  play(() => {
    _ = shop_with_chorus()
    tab = open_on_a_phone()
    tab.scroll_by(css("h1"), 0.0, 220.0)
    wait(1s)
    at_first = buttons(tab)
    expect at_first[0].y < 100.0
    for _ in 0..11 {
      tab.click("Same")
      expect buttons(tab) == at_first
    }

    expect tab.is_visible("0 pieces could be it")
  })
}
