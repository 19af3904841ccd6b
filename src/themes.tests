import tasks
import test_tabs { css, role }
import server/scenarios { anonymous, kill, start }
import ./helpers/accounts { joined, signed_in }
import ./helpers/shops {
  Shop, chorus, entry, id_of_piece, ode, sample_shop, shop_with, shop_with_chorus, twinkle,
}
import ./main { play }
import ./pieces

fn names(piece_id: Str) -> List<Text> { entry(piece_id).themes.map(it => Text(it.name)) }

fn named(name: Str) -> Details { Details { ..chorus, name } }

test "themes stay in the order entered, through corrections and a restart" with scenarios {
  play(() => {
    Shop { seller, piece_id, .. } = shop_with_chorus()
    for name in ["Verse", "Bridge"] { _ = seller.send(Server.themes.add(piece_id, named(name))) }
    id = entry(piece_id).themes[1].id
    typed = Details { name: "\u{a0}CHORUS ", notes: "c4 ".repeat(8) }
    expect seller.send(Server.themes.change(piece_id, id, Edit.of(chorus, typed)))
      == Details { name: "CHORUS", notes: "C4 C4 C4 C4 C4 C4 C4 C4" }
    seller.send(Server.themes.remove(piece_id, Seen.of(entry(piece_id).themes[2])))
    _ = seller.send(Server.themes.add(piece_id, named("Verse")))
    kill()
    start([])
    expect names(piece_id) == ["Opening", "CHORUS", "Bridge", "Verse"]
    expect entry(piece_id).themes.map(it => it.notes.size) == [19, 8, 17, 17]
    expect names(id_of_piece("Ode to Joy")) == ["Opening"]
  })
}

test "a theme that's refused changes nothing, and the seller is told what to correct"
    with scenarios {
  play(() => {
    Shop { seller, piece_id, .. } = shop_with_chorus()
    verse = named("Verse")
    id = seller.send(Server.themes.add(piece_id, verse))
    saved = entry(piece_id)
    bad_name = "Enter a name of up to 40 characters."
    refusals: List<(Details, Str)> = [
      (Details { name: "Coda", notes: "C4 ".repeat(7) }, "Enter at least 8 notes."),
      (Details { name: "Coda", notes: "C4 ".repeat(41) }, "Enter at most 40 notes."),
      (Details { name: "Coda", notes: "C4 la" }, "“la” isn't a note."),
      (named(""), bad_name),
      (named(" \u{a0}"), bad_name),
      (named("é".repeat(41)), bad_name),
      (named(" chorus "), "This piece already has a theme called “Chorus”."),
      (named("opening"), "This piece already has a theme called “Opening”."),
    ]

    for (details, message) in refusals {
      expect seller.send(Server.themes.add(piece_id, details)) fails e
        and e.message.starts_with(message)
      expect seller.send(Server.themes.change(piece_id, id, Edit.of(verse, details))) fails e
        and e.message.starts_with(message)
    }

    expect entry(piece_id) == saved
  })
}

test "a piece takes five themes besides its opening, and its names are its own" with scenarios {
  play(() => {
    Shop { seller, piece_id, .. } = shop_with_chorus()
    longest = Details { name: " {"é".repeat(40)} ", notes: "C4 ".repeat(40) }
    _ = seller.send(Server.themes.add(piece_id, longest))
    expect seller.send(Server.themes.add(piece_id, named("É".repeat(40)))) fails e
      and e.message.contains("already has")
    for name in ["A", "B", "C"] { _ = seller.send(Server.themes.add(piece_id, named(name))) }
    expect seller.send(Server.themes.add(piece_id, named("D"))) fails e
      and e.message == "A piece can have up to 5 themes besides its opening. Remove one first."
    expect names(piece_id) == ["Opening", "Chorus", "é".repeat(40), "A", "B", "C"]

    _ = seller.send(Server.themes.add(id_of_piece("Ode to Joy"), chorus))
    expect names(id_of_piece("Ode to Joy")) == ["Opening", "Chorus"]
  })
}

test "the opening can't be renamed or removed, and correcting it keeps the other themes"
    with scenarios {
  play(() => {
    Shop { seller, piece_id, .. } = shop_with(1)
    _ = seller.send(Server.themes.add(piece_id, chorus))
    saved = entry(piece_id).themes
    renaming = Edit.of(Details(saved[0]), named("Verse"))
    expect seller.send(Server.themes.change(piece_id, saved[0].id, renaming)) fails e
      and e.kind is :not_found
    expect seller.send(Server.themes.remove(piece_id, Seen.of(saved[0]))) fails e
      and e.kind is :not_found

    _ = seller.send(Server.pieces.change(piece_id, Edit.of(ode, twinkle)))
    expect entry(piece_id).themes.map(Details.new)
      == [Details { name: "Opening", notes: twinkle.notes }, chorus]
  })
}

test "a theme isn't changed or removed from a screen that's out of date" with scenarios {
  play(() => {
    Shop { seller, piece_id, .. } = shop_with_chorus()
    seen = entry(piece_id).themes[1]
    _ = seller.send(Server.themes.change(piece_id, seen.id, Edit.of(chorus, named("Refrain"))))
    renaming = Server.themes.change(piece_id, seen.id, Edit.of(chorus, named("Burden")))
    removing = Server.themes.remove(piece_id, Seen.of(seen))
    expect seller.send(renaming) fails e and e.code == "changed_elsewhere"
    expect seller.send(removing) fails e and e.code == "changed_elsewhere"

    // Another theme then takes its place and its name.
    seller.send(Server.themes.remove(piece_id, Seen.of(entry(piece_id).themes[1])))
    _ = seller.send(Server.themes.add(piece_id, chorus))
    expect seller.send(renaming) fails e and e.kind is :not_found
    expect seller.send(removing) fails e and e.kind is :not_found
    expect names(piece_id) == ["Opening", "Chorus"]
  })
}

test "of two themes that are sent at once, just one gets a name, or the last place" with scenarios {
  set_time_limit(120s)
  (earlier, racing) = each((0, ["Coda", "coda"]), (4, ["Coda", "Trio"]))
  play(() => {
    seller = signed_in("admin")
    id = seller.send(Server.pieces.add(ode))
    for i in 0..earlier { _ = seller.send(Server.themes.add(id, named("Part {i}"))) }
    _ = simulate(only: [], () => tasks.map_index(2, i => {
      _ = seller.post_call(Server.themes.add(id, named(racing[i])))
    }))

    expect names(id).size == earlier + 2
  })
}

test "a customer can't add, change or remove a theme" with scenarios {
  play(() => {
    (id, ann) = (shop_with_chorus().piece_id, joined("ann"))
    theme = entry(id).themes[1]
    expect ann.send(Server.themes.add(id, named("Verse"))) fails e and e.kind is :forbidden
    expect ann.send(Server.themes.change(id, theme.id, Edit.of(chorus, named("Verse")))) fails e
      and e.kind is :forbidden
    expect ann.send(Server.themes.remove(id, Seen.of(theme))) fails e and e.kind is :forbidden
  })
}

// ## Through the page

test "a piece's screen shows and plays every theme, and only a seller can edit them"
    with scenarios, test_tabs {
  play(() => {
    id = shop_with_chorus().piece_id
    tab = joined("ann").open_tab("/pieces/{id}")
    expect tab.texts(css(".theme h2")) == ["Opening", "Chorus"]
    expect tab.is_visible(role(:img, "Notes: {chorus.notes}")) and tab.count(css(".staff")) == 2
    for (position, title) in [(2, "Greensleeves, Chorus"), (1, "Greensleeves")] {
      tab.click("Listen: {title}")
      expect tab.count(css(".sounding")) == 1
      expect tab.count(css(".theme:nth-of-type({position}) .sounding")) == 1
    }

    expect tab.texts(css(".theme :is(a, button)")) == ["Stop", "Listen"]
    expect not tab.is_visible("Add a theme")
    for address in ["new-theme", "themes/{entry(id).themes[1].id}"] {
      tab.visit("/pieces/{id}/{address}")
      expect tab.count(css("textarea")) == 0
    }
  })
}

test "a seller plays a theme, corrects it and removes it" with scenarios, test_tabs {
  set_time_limit(120s)
  play(() => {
    Shop { seller, piece_id, .. } = shop_with_chorus()
    tab = seller.open_tab("/pieces/{piece_id}")
    tab.click("Add a theme")
    tab.type("Name", " chorus ")
    for key in ["C4", "D4", "E4", "F4", "G4", "A4", "B4", "Add the theme"] { tab.click(key) }
    expect tab.is_visible("This piece already has a theme called “Chorus”. Choose another name.")
    tab.type("Name", "Scale")
    tab.click("Add the theme")
    expect tab.is_visible("Enter at least 8 notes. So far there are 7.")
    for button in ["C5", "Add the theme"] { tab.click(button) }
    expect tab.texts(css(".theme h2")) == ["Opening", "Chorus", "Scale"]

    tab.click("Edit theme: Scale")
    tab.type("Name", "Coda")
    for button in ["D5", "Save"] { tab.click(button) }
    expect tab.is_visible(role(:img, "Notes: C4 D4 E4 F4 G4 A4 B4 C5 D5"))
    for button in ["Remove theme: Coda", "Cancel", "Remove theme: Chorus"] { tab.click(button) }
    tab.click(css("dialog button", text: "Remove"))
    expect tab.texts(css(".theme h2")) == ["Opening", "Coda"]

    for name in ["A", "B", "C", "D"] {
      expect tab.is_visible("Add a theme")
      _ = seller.send(Server.themes.add(piece_id, named(name)))
      tab.reload()
    }

    expect not tab.is_visible("Add a theme")
    expect tab.is_visible("A piece can have up to 5 themes besides its opening.")
  })
}

test "a half-entered theme outlasts a reload, until it's saved or canceled"
    with scenarios, test_tabs {
  set_time_limit(120s)
  is_new = each(true, false)
  is_saved = each(true, false)
  play(() => {
    Shop { seller, piece_id, .. } = shop_with_chorus()
    (link, save) = if is_new {
      ("Add a theme", "Add the theme")
    } else {
      ("Edit theme: Chorus", "Save")
    }

    tab = seller.open_tab("/pieces/{piece_id}")
    tab.click(link)
    started = tab.value("Notes as text")
    for key in ["C4", "D4", "E4"] { tab.click(key) }
    tab.reload()
    expect tab.value("Notes as text") == "{started} C4 D4 E4".trim()

    if is_new { tab.type("Name", "Verse") }
    tab.type("Notes as text", ode.notes)
    for button in [if is_saved { save } else { "Cancel" }, link] { tab.click(button) }
    expect tab.value("Notes as text") == if is_saved and not is_new { ode.notes } else { started }
  })
}

test "a half-entered theme shows in no other editor" with scenarios, test_tabs {
  set_time_limit(120s)
  play(() => {
    shop = sample_shop()
    tab = shop.seller.open_tab("/pieces/{shop.piece_id}")
    tab.click("Add a theme")
    tab.type("Name", "Bridge")
    for key in ["C4", "D4", "E4"] { tab.click(key) }

    for link in ["Catalog", "Für Elise", "Add a theme"] { tab.click(link) }
    expect tab.texts(css("h1")) == ["Add a theme to Für Elise"]
    expect tab.value("Name") == "" and tab.value("Notes as text") == ""
    for link in ["Catalog", "Add a piece"] { tab.click(link) }
    expect tab.value("Notes as text") == ""
    for link in ["Catalog", "Ode to Joy", "Edit piece"] { tab.click(link) }
    expect tab.value("Notes as text") == "F#4 F#4 G4 A4 A4 G4 F#4 E4 D4 D4 E4 F#4 F#4. E4/8 E4/2"

    for link in ["Catalog", "Ode to Joy", "Add a theme"] { tab.click(link) }
    expect tab.value("Name") == "Bridge" and tab.value("Notes as text") == "C4 D4 E4"
  })
}

test "each of the four editors has its own heading, button for saving and way back"
    with scenarios, test_tabs {
  set_time_limit(120s)
  play(() => {
    shop = shop_with_chorus()
    (piece, chorus_id) = ("/pieces/{shop.piece_id}", entry(shop.piece_id).themes[1].id)
    editors: List<(Text, Text, Text, Text)> = [
      ("/new-piece", "Add a piece", "Add to the catalog", "/pieces"),
      ("{piece}/edit", "Edit Greensleeves", "Save", piece),
      ("{piece}/new-theme", "Add a theme to Greensleeves", "Add the theme", piece),
      ("{piece}/themes/{chorus_id}", "Edit Greensleeves: Chorus", "Save", piece),
    ]

    tab = shop.seller.open_tab("/")
    for (address, heading, save, way_back) in editors {
      tab.visit(address)
      expect tab.texts(css("h1")) == [heading] and tab.title() == heading
      expect tab.texts(css("form footer button")) == ["Cancel", save]
      tab.click("Cancel")
      expect tab.address() == way_back
    }
  })
}
