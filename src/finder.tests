import calls { Edit }
import server/scenarios { anonymous }
import ./account { signed_in }
import ./main { play }
import ./pieces { Details, ode, twinkle }
import ./sample

// Gives the titles from every page.
fn titles_found(presses: Str) -> List<Text> {
  var titles = List<Text>(), page = 1
  loop {
    results = anonymous().send(Server.finder.search(presses, page))
    titles.append(results.found.map(found => found.entry.title))
    if page == results.page_count { return titles }
    page += 1
  }
}

// Every way to get one press wrong, leave one out or add one.
fn with_one_mistake(meant: Str) -> List<Text> {
  var attempts = List<Text>()
  for at in 0..meant.size {
    attempts.push("{meant[..at]}{meant[at + 1..]}")
    for press in ["U", "S", "D"] {
      attempts.push("{meant[..at]}{press}{meant[at + 1..]}")
      attempts.push("{meant[..at]}{press}{meant[at..]}")
    }
  }

  attempts
}

test "no single mistake drops the right piece" with scenarios {
  play(() => {
    signed_in("admin").send(Server.sample.load())
    for meant in ["D", "DUDUD", "DUDUDUDDDUUUDUUU"] {
      for presses in with_one_mistake(meant) { expect titles_found(presses).has("Für Elise") }
    }
  })
}

test "the right piece isn't crowded out by pages of closer ones" with scenarios {
  play(() => {
    seller = signed_in("admin")
    _ = seller.send(Server.pieces.add(ode))
    closer = List.filled_by(12, i => "Variation {i + 1}")
    for title in closer {
      _ = seller.send(Server.pieces.add(Details { ..twinkle, title }))
    }

    expect titles_found("SUSUSDD") == closer + ["Ode to Joy"]

    last_page = anonymous().send(Server.finder.search("SUSUSDD", Int.max_value()))
    expect last_page.page == 3
      and last_page.total == 13
      and last_page.found.map(it => it.rank) == [13]
    expect anonymous().send(Server.finder.search("SUSUSDD", -5)).page == 1
  })
}

test "rewriting a piece in another key doesn't move it, even if its title names the key"
    with scenarios {
  play(() => {
    seller = signed_in("admin")
    in_c = Details { ..twinkle, title: "Air in C", notes: "C4 C4 G4 G4 A4 A4 G4 F4" }
    in_d = Details { ..twinkle, title: "Air in D", notes: "D4 D4 A4 A4 B4 B4 A4 G4" }
    in_e = Details { ..twinkle, title: "Air in E", notes: "E5 E5 B5 B5 C#6 C#6 B5 A5" }
    id = seller.send(Server.pieces.add(in_c))
    _ = seller.send(Server.pieces.add(in_d))
    expect titles_found("SUSU") == ["Air in C", "Air in D"]
    _ = seller.send(Server.pieces.change(id, Edit.of(in_c, in_e)))
    expect titles_found("SUSU") == ["Air in E", "Air in D"]
  })
}
