// Which pieces are long shots, and how a customer reaches them.
import calls { Edit, Seen }
import test_tabs { css, open_tab, wait }
import server/scenarios
import ../helpers/accounts { signed_in }
import ../helpers/screens { cards, open_long_shots, outline }
import ../helpers/shops { chorus, entry, fur_elise, id_of_piece, ode, sample_shop }
import ../main { play }
import ../pieces { Details }
import ../themes

test "ten right presses give one piece, for any player and in any octave"
    with scenarios, test_tabs {
  play(() => {
    (seller, tab) = (sample_shop().seller, open_tab("/?tune=DUDUDUDDDU"))
    alone = "1 piece could be it | 1 | Not it? Show 2 long shots"
    expect outline(tab) == alone and cards(tab) == ["Für Elise: Exact match"]
    for (instrument, level) in [("piano", "easy"), ("trombone", "advanced")] {
      tab.type("I play", instrument)
      tab.type("My level", level)
      expect outline(tab) == alone and cards(tab) == ["Für Elise: Exact match"]
    }

    lower = Details { ..fur_elise, notes: fur_elise.notes.replace("4", "3").replace("5", "4") }
    _ = seller.send(Server.pieces.change(id_of_piece("Für Elise"), Edit.of(fur_elise, lower)))
    tab.reload()
    expect outline(tab) == alone and cards(tab) == ["Für Elise: Exact match"]
    expect open_long_shots(tab) == ["Eine kleine Nachtmusik: 2 slips", "Morning Mood: 2 slips"]
  })
}

test "a piece that's four below the best could be it, and one that's five below is a long shot"
    with scenarios, test_tabs {
  play(() => {
    (_, tab) = (sample_shop(), open_tab("/?tune=SUUSDD"))
    expect outline(tab) == "2 pieces could be it | 1 2"
    expect cards(tab) == ["Ode to Joy: Exact match", "Twinkle, Twinkle, Little Star: 1 slip"]
    tab.visit("/?tune=USDDDSUUSDS")
    expect outline(tab) == "2 pieces could be it | 1 2"
    expect cards(tab)
      == ["Ode to Joy (Opening, from note 3): 1 slip", "Largo from the New World Symphony: 2 slips"]
    tab.visit("/?tune=DDDDUUUDSD")
    expect outline(tab) == "2 pieces could be it | 1 2 | Not it? Show 1 long shot"
    expect tab.texts(css("h3")) == ["Greensleeves", "Canon in D"]
    expect open_long_shots(tab) == ["Morning Mood: 2 slips"]
  })
}

test "a long shot could be it once the best piece is removed" with scenarios, test_tabs {
  is_looking_at_long_shots = each(false, true)
  play(() => {
    (seller, tab) = (sample_shop().seller, open_tab("/?tune=DDDDUUUDSDUU"))
    expect outline(tab) == "1 piece could be it | 1 | Not it? Show 1 long shot"
    expect tab.texts(css("h3")) == ["Greensleeves"]
    if is_looking_at_long_shots { _ = open_long_shots(tab) }
    seller.send(Server.pieces.remove(Seen.of(entry(id_of_piece("Greensleeves")))))
    wait(5s)
    expect outline(tab) == "1 piece could be it | 1" and cards(tab) == ["Morning Mood: 2 slips"]
  })
}

test "a new theme that matches better makes another piece a long shot" with scenarios, test_tabs {
  play(() => {
    (seller, tab) = (sample_shop().seller, open_tab("/?tune=DDDDDUUUDSDU"))
    expect outline(tab) == "2 pieces could be it | 1 2"
    expect cards(tab) == ["Greensleeves (Opening, from note 4): 1 slip", "Canon in D: 2 slips"]
    _ = seller.send(Server.themes.add(id_of_piece("Greensleeves"), chorus))
    wait(5s)
    expect outline(tab) == "1 piece could be it | 1 | Not it? Show 1 long shot"
    expect cards(tab) == ["Greensleeves (Chorus, from note 2): Exact match"]
  })
}

test "long shots add no page to the heading's, and have pages of their own"
    with scenarios, test_tabs {
  play(() => {
    seller = sample_shop().seller
    notes = "B4 G#4 F#4 E4 F#4 G#4 B4 G#4 F#4 E4 F#4/8 G#4/8 F#4/8 G#4/8 B4 G#4 B4 C#5"
    for number in 1..=6 {
      _ = seller.send(Server.pieces.add(Details {
        title: "Study {number}",
        composer: "Anon",
        notes,
      }))
    }

    tab = open_tab("/")
    for address in ["/?tune=DUDUDUDDDU", "/?tune=DUDUDUDDDU&page=2"] {
      tab.visit(address)
      expect outline(tab) == "1 piece could be it | 1 | Not it? Show 8 long shots"
      expect cards(tab) == ["Für Elise: Exact match"] and not tab.is_visible("Page 2")
    }

    _ = open_long_shots(tab)
    expect outline(tab) == "8 long shots | 2 3 4 5 6 7 | Back to the best matches"
    tab.click("Page 2")
    expect outline(tab) == "8 long shots | 8 9 | Back to the best matches"
    tab.visit("/?tune=DUDUDUDDDU&show=long_shots&page=3")
    expect tab.texts(css("h3")) == ["Study 5", "Study 6"]
  })
}

test "a later page is measured against the best of the whole search" with scenarios, test_tabs {
  play(() => {
    seller = signed_in("admin")

    // Thirteen presses of Same give a piece one point for each note after its first.
    for score in [7, 8, 9, 9, 9, 9, 9, 9, 13] {
      _ = seller.send(Server.pieces.add(Details { ..ode, notes: "C4 ".repeat(score + 1) }))
    }

    tab = open_tab("/?tune={"S".repeat(13)}&page=2")
    expect outline(tab) == "7 pieces could be it | 7 | Not it? Show 2 long shots"
  })
}

test "the whole catalog is listed with no presses, and with one" with scenarios, test_tabs {
  play(() => {
    (_, tab) = (sample_shop(), open_tab("/?show=long_shots"))
    expect tab.is_visible("18 pieces to choose from") and tab.count(css(".other-group")) == 0
    tab.click("Up")
    expect outline(tab) == "18 pieces could be it | 1 2 3 4 5 6" and not tab.is_visible("Page 4")
    var badges = tab.texts(css(".verdict"))
    for (page, ranks) in [("Page 2", "7 8 9 10 11 12"), ("Page 3", "13 14 15 16 17 18")] {
      tab.click(page)
      expect outline(tab) == "18 pieces could be it | {ranks}"
      badges.append(tab.texts(css(".verdict")))
    }

    expect badges == List.filled(7, Text("Exact match")) + List.filled(11, Text("1 slip"))
  })
}

test "a piece that one wrong press makes a long shot is a click away" with scenarios, test_tabs {
  play(() => {
    _ = sample_shop()
    tab = open_tab("/?tune=SUDUDUDDDUUU")
    expect outline(tab) == "1 piece could be it | 1 | Not it? Show 1 long shot"
    expect cards(tab) == ["Für Elise: 1 slip"]
    listed: List<Text> = ["Jesu, Joy of Man's Desiring (Opening, from note 5): 1 slip"]
    expect open_long_shots(tab) == listed and tab.is_focused(css("#results-heading"))
    expect outline(tab) == "1 long shot | 2 | Back to the best matches"
    tab.reload()
    expect cards(tab) == listed
    tab.click("Back to the best matches")
    expect cards(tab) == ["Für Elise: 1 slip"] and tab.address() == "/?tune=SUDUDUDDDUUU"
    _ = open_long_shots(tab)
    tab.press("down")
    expect outline(tab).starts_with("1 piece could be it | 1 |")
    expect tab.address() == "/?tune=SUDUDUDDDUUUD"
  })
}
