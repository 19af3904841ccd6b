import test_tabs { BrowserTab, css, role, wait }
import server/scenarios { TestClient, anonymous }
import ./helpers/accounts { joined, signed_in }
import ./helpers/shops { entry, ode, twinkle }
import ./main { play }

test "a seller adds, corrects and removes a piece" with scenarios {
  play(() => {
    seller = signed_in("admin")
    id = seller.send(Server.pieces.add(ode))
    expect entry(id).title == "Ode to Joy" and entry(id).themes[0].notes.size == 15
    expect seller.send(Server.pieces.change(id, Edit.of(ode, twinkle))) == twinkle
    expect entry(id).composer == "Traditional" and entry(id).themes[0].notes.size == 14
    seller.send(Server.pieces.remove(Seen.of(entry(id))))
    expect entry(id) fails e and e.message == "That piece isn't in the catalog."
  })
}

test "a piece isn't changed or removed from a screen that's out of date" with scenarios {
  play(() => {
    seller = signed_in("admin")
    id = seller.send(Server.pieces.add(ode))
    as_it_was = entry(id)
    _ = seller.send(Server.pieces.change(id, Edit.of(ode, twinkle)))
    renaming = Edit.of(ode, Details { ..ode, title: "Joy" })
    expect seller.send(Server.pieces.change(id, renaming)) fails e and e.code == "changed_elsewhere"
    expect seller.send(Server.pieces.remove(Seen.of(as_it_was))) fails e
      and e.code == "changed_elsewhere"
    expect entry(id).title == "Twinkle"
  })
}

test "a customer can't add, change or remove a piece" with scenarios {
  play(() => {
    (ann, id) = (joined("ann"), signed_in("admin").send(Server.pieces.add(ode)))
    expect ann.send(Server.pieces.add(twinkle)) fails e and e.kind is :forbidden
    expect ann.send(Server.pieces.change(id, Edit.of(ode, twinkle))) fails e
      and e.kind is :forbidden
    expect ann.send(Server.pieces.remove(Seen.of(entry(id)))) fails e and e.kind is :forbidden
  })
}

// ## Through the page

test "a seller plays an opening on the piano, and saves it" with scenarios, test_tabs {
  set_time_limit(120s)
  play(() => {
    tab = signed_in("admin").open_tab("/pieces")
    tab.click("Add a piece")
    tab.type("Title", "Study")
    tab.type("Composer", "Czerny")
    for button in ["C4", "F#4", "A4", "Remove last note", "1/8", "Dotted", "G5", "Flats", "Bb4"] {
      tab.click(button)
    }

    for button in ["Higher", "E6", "Lower", "Lower", "Whole", "B3", "C4", "D4"] {
      tab.click(button)
    }

    expect tab.value("Notes as text") == "C4 F#4 G5/8. Bb4/8 E6/8 B3/1 C4/1 D4/1"
    expect tab.texts(css(".note-count")) == ["8 so far. Enter 8 to 40."]
    tab.click("Add to the catalog")
    expect tab.texts(css("h1")) == ["Study"]
    expect tab.is_visible(role(:img, "Notes: C4 F#4 G5 Bb4 E6 B3 C4 D4"))
  })
}

test "notes that were played on the piano are still there after a reload"
    with scenarios, test_tabs {
  set_time_limit(120s)
  play(() => {
    tab = signed_in("admin").open_tab("/new-piece")
    tab.type("Title", "Study")
    for key in ["C4", "D4", "E4"] { tab.click(key) }
    tab.reload()
    expect tab.value("Notes as text") == "C4 D4 E4" and tab.value("Title") == "Study"
  })
}

type Entering = playing | taking_back | typing
type Interruption = reload | back | link_back | closed_tab

fn editor_fields(tab: BrowserTab) -> List<Text> {
  ["Title", "Composer", "Notes as text"].map(label => tab.value(label))
}

test "however a piece was entered, it's all still there after any interruption"
    with scenarios, test_tabs {
  set_time_limit(5m)
  is_new = each(true, false)
  entering = each(Entering.playing, :taking_back, :typing)
  interruption = each(Interruption.reload, :back, :link_back, :closed_tab)
  play(() => {
    seller = signed_in("admin")
    id = seller.send(Server.pieces.add(ode))
    address: Text = if is_new { "/new-piece" } else { "/pieces/{id}/edit" }
    var tab = seller.open_tab(address)
    tab.type("Title", "Study")
    match entering {
      :playing => for button in ["1/8", "C4", "G4"] { tab.click(button) }
      :taking_back => {
        tab.type("Notes as text", twinkle.notes)
        tab.click("Remove last note")
      }
      :typing => tab.type("Notes as text", "C4 half-typed")
    }

    entered = editor_fields(tab)
    match interruption {
      :reload => tab.reload()
      :back => {
        tab.click("Catalog")
        tab.back()
      }
      :link_back => {
        tab.click("Catalog")
        for link in if is_new { ["Catalog", "Add a piece"] } else { ["Ode to Joy", "Edit piece"] } {
          tab.click(link)
        }
      }
      :closed_tab => {
        tab.close()
        tab = seller.open_tab(address)
      }
    }

    expect editor_fields(tab) == entered
  })
}

test "an editor starts afresh once it has been saved or canceled" with scenarios, test_tabs {
  set_time_limit(120s)
  is_saved = each(true, false)
  play(() => {
    seller = signed_in("admin")
    tab = seller.open_tab("/new-piece")
    for (label, text) in [
      ("Title", "Study"),
      ("Composer", "Czerny"),
      ("Notes as text", ode.notes),
    ] {
      tab.type(label, text)
    }

    tab.click(if is_saved { "Add to the catalog" } else { "Cancel" })
    tab.visit("/new-piece")
    expect editor_fields(tab) == ["", "", ""]

    tab.visit("/pieces/{seller.send(Server.pieces.add(ode))}/edit")
    tab.type("Title", "Joy")
    for button in [if is_saved { "Save" } else { "Cancel" }, "Edit piece"] { tab.click(button) }
    expect tab.value("Title") == if is_saved { "Joy" } else { "Ode to Joy" }
  })
}

test "notes for a piece that someone else removes can still be read" with scenarios, test_tabs {
  set_time_limit(120s)
  play(() => {
    seller = signed_in("admin")
    id = seller.send(Server.pieces.add(ode))
    tab = seller.open_tab("/pieces/{id}/edit")
    tab.click("B5")
    seller.send(Server.pieces.remove(Seen.of(entry(id))))
    wait(3s)
    expect tab.is_visible("That piece isn't in the catalog.")
    expect tab.screen().contains("{ode.notes} B5")
  })
}

test "no-break spaces in pasted text are taken as spaces" with scenarios, test_tabs {
  set_time_limit(120s)
  play(() => {
    seller = signed_in("admin")
    _ = seller.send(Server.pieces.add(ode))
    tab = seller.open_tab("/new-piece")
    tab.type("Title", "\u{a0}Scale")
    tab.type("Composer", "Beethoven\u{a0}")
    tab.type("Notes as text", "C4\u{a0}D4 E4 F4 G4 A4 B4 C5\u{a0}")
    expect tab.texts(css(".note-count")) == ["8 so far. Enter 8 to 40."]
    tab.click("Add to the catalog")
    expect seller.send(Server.catalog.list()).map(it => it.title) == ["Ode to Joy", "Scale"]
    expect seller.send(Server.pieces.composers()) == ["Beethoven"]
  })
}

test "mistyped notes are explained, and what was typed stays" with scenarios, test_tabs {
  set_time_limit(120s)
  play(() => {
    seller = signed_in("admin")
    tab = seller.open_tab("/pieces/{seller.send(Server.pieces.add(ode))}")
    tab.click("Edit piece")
    tab.type("Notes as text", "C4 H4")
    tab.click("Save")
    expect tab.is_visible("“H4” isn't a note. Write notes like C4, F#4, Bb3/8 or G4/2.")
    expect tab.value("Notes as text") == "C4 H4"
    tab.type("Notes as text", "C4 B4")
    tab.click("Save")
    expect tab.is_visible("Enter at least 8 notes. So far there are 2.")
    tab.type("Notes as text", "c4 b4 c4 b4 c4 b4 c4 d4")
    tab.click("Save")
    expect tab.is_visible(role(:img, "Notes: C4 B4 C4 B4 C4 B4 C4 D4"))
      and tab.is_visible("Edit piece")
  })
}

test "a piece is added once even if the reply is lost, and can be removed"
    with scenarios, test_tabs {
  set_time_limit(120s)
  play(() => {
    tab = signed_in("admin").open_tab("/new-piece")
    tab.type("Title", ode.title)
    tab.type("Composer", ode.composer)
    tab.type("Notes as text", ode.notes)
    tab.set_network(:lost_reply(1))
    tab.click("Add to the catalog")
    wait(45s)
    expect anonymous().send(Server.catalog.list()).size == 1
    tab.click("Remove piece")
    tab.click("Remove")
    expect tab.address() == "/pieces" and anonymous().send(Server.catalog.list()).is_empty()
  })
}

test "a customer isn't offered the editor" with scenarios, test_tabs {
  play(() => {
    tab = joined("ann").open_tab("/pieces/{signed_in("admin").send(Server.pieces.add(ode))}")
    expect not tab.is_visible("Edit piece") and not tab.is_visible("Remove piece")
    tab.visit("/new-piece")
    expect not tab.is_visible("Add to the catalog")
  })
}
