// Searches that are sent straight to the server. The finder's screen is tested in finder/.
import calls { Edit }
import server/scenarios { anonymous }
import ./helpers/accounts { signed_in }
import ./helpers/shops { ode, sample_shop, shop_with_chorus, twinkle }
import ./main { play }
import ./pieces { Details }

// Gives the titles from every page, with the long shots last.
fn titles_found(presses: Str) -> List<Text> {
  var titles = List<Text>(), group = Group.likely, page = 1
  loop {
    results = anonymous().send(Server.finder.search(presses, page, group: group))
    titles.append(results.found.map(found => found.entry.title))
    if page < results.page_count {
      page += 1
    } else if group is :likely and results.long_shot_count > 0 {
      group = :long_shots
      page = 1
    } else {
      return titles
    }
  }
}

// Every way to get one press wrong, leave one out or add one.
fn with_one_mistake(meant: Str) -> List<Text> {
  var attempts = List<Text>()
  for at in 0..meant.size {
    attempts.push("{meant[..at]}{meant[at + 1..]}")
    for press in ["U", "S", "D"] {
      attempts.push("{meant[..at]}{press}{meant[at + 1..]}")
      attempts.push("{meant[..at]}{press}{meant[at..]}")
    }
  }

  attempts
}

test "no single mistake drops the right piece" with scenarios {
  play(() => {
    _ = sample_shop()
    for meant in ["D", "DUDUD", "DUDUDUDDDUUUDUUU"] {
      for presses in with_one_mistake(meant) { expect titles_found(presses).has("Für Elise") }
    }
  })
}

test "no single mistake drops a piece, from its chorus or from a later note" with scenarios {
  play(() => {
    _ = shop_with_chorus()
    for meant in ["SDDD", "UUUDSDUUDD", "DDDDUUUDSDU"] {
      for presses in with_one_mistake(meant) {
        if presses.size >= 10 or meant == "SDDD" {
          expect titles_found(presses).has("Greensleeves")
        }
      }
    }
  })
}

test "the right piece isn't crowded out by pages of closer ones" with scenarios {
  play(() => {
    seller = signed_in("admin")
    _ = seller.send(Server.pieces.add(ode))
    closer = List.filled_by(12, i => "Variation {i + 1}")
    for title in closer {
      _ = seller.send(Server.pieces.add(Details { ..twinkle, title }))
    }

    expect titles_found("SUSUSDD") == closer + ["Ode to Joy"]

    last_page = anonymous().send(Server.finder.search("SUSUSDD", Int.max_value()))
    expect last_page.page == 3
      and last_page.total == 13
      and last_page.found.map(it => it.rank) == [13]
    expect anonymous().send(Server.finder.search("SUSUSDD", -5)).page == 1
  })
}

test "a page holds six pieces, and only an empty search has an empty page" with scenarios {
  (count, sizes) = each((0, "0"), (6, "6"), (7, "6 1"), (12, "6 6"))
  play(() => {
    seller = signed_in("admin")
    for _ in 0..count { _ = seller.send(Server.pieces.add(ode)) }
    page_count = seller.send(Server.finder.search("SUU", 1)).page_count
    pages = List.filled_by(page_count, i => seller.send(Server.finder.search("SUU", i + 1)))
    expect pages.map(page => "{page.found.size}").join(" ") == sizes
  })
}

test "rewriting a piece in another key doesn't move it, even if its title names the key"
    with scenarios {
  play(() => {
    seller = signed_in("admin")
    in_c = Details { ..twinkle, title: "Air in C", notes: "C4 C4 G4 G4 A4 A4 G4 F4" }
    in_d = Details { ..twinkle, title: "Air in D", notes: "D4 D4 A4 A4 B4 B4 A4 G4" }
    in_e = Details { ..twinkle, title: "Air in E", notes: "E5 E5 B5 B5 C#6 C#6 B5 A5" }
    id = seller.send(Server.pieces.add(in_c))
    _ = seller.send(Server.pieces.add(in_d))
    expect titles_found("SUSU") == ["Air in C", "Air in D"]
    _ = seller.send(Server.pieces.change(id, Edit.of(in_c, in_e)))
    expect titles_found("SUSU") == ["Air in E", "Air in D"]
  })
}
