// The finder's address, which says the presses, the list and the page that are shown.
import calls { Seen }
import test_tabs { BrowserTab, css, open_tab, role, wait }
import server/scenarios { TestClient }
import ../catalog
import ../finder { Group }
import ../helpers/accounts { signed_in }
import ../helpers/screens { cards, outline }
import ../helpers/shops { entry, fur_elise, id_of_piece, ode, sample_shop }
import ../main { play }
import ../pieces { Details }
import ../state

test "an address that was typed by hand stays as it is until the next press"
    with scenarios, test_tabs {
  play(() => {
    (_, tab) = (sample_shop(), open_tab("/?tune=suu-sdd&page=abc"))
    wait(5s)
    expect outline(tab) == "2 pieces could be it | 1 2"
    expect cards(tab) == ["Ode to Joy: Exact match", "Twinkle, Twinkle, Little Star: 1 slip"]
    expect tab.address() == "/?tune=suu-sdd&page=abc"
    tab.click("Down")
    expect tab.address() == "/?tune=SUUSDDD" and cards(tab) == ["Ode to Joy: Exact match"]
  })
}

test "once the long shots have run out, new ones don't take the screen" with scenarios, test_tabs {
  play(() => {
    (seller, tab) = (sample_shop().seller, open_tab("/?tune=SUUSDD"))
    tab.visit("/?tune=DUDUDUDDDU")
    tab.click("Not it? Show 2 long shots")
    seller.send(Server.pieces.remove(Seen.of(entry(id_of_piece("Für Elise")))))
    wait(5s)
    expect outline(tab) == "2 pieces could be it | 1 2" and tab.address() == "/?tune=DUDUDUDDDU"

    _ = seller.send(Server.pieces.add(fur_elise))
    wait(5s)
    expect outline(tab) == "1 piece could be it | 1 | Not it? Show 2 long shots"
    expect cards(tab) == ["Für Elise: Exact match"]
    tab.back()
    expect tab.address() == "/?tune=SUUSDD"
  })
}

test "a page past the last becomes the last, and stays so as the catalog grows"
    with scenarios, test_tabs {
  play(() => {
    (seller, tab) = (sample_shop().seller, open_tab("/?tune=S"))
    tab.visit("/?page=4")
    expect tab.is_visible("18 pieces to choose from") and tab.address() == "/?page=3"
    titles = tab.texts(css("h3"))
    expect titles[0] == "The Entertainer"

    _ = seller.send(Server.pieces.add(ode))
    wait(5s)
    expect tab.is_visible("19 pieces to choose from") and tab.texts(css("h3")) == titles
    tab.back()
    expect tab.address() == "/?tune=S"
  })
}

test "on a slow connection, correcting the address undoes no click" with scenarios, test_tabs {
  (button, address) = each(
    ("Back to the best matches", "/?tune=DUDUDUDDDU"),
    ("Up", "/?tune=DUDUDUDDDUU"),
    ("Find a tune", "/"),
    ("Catalog", "/pieces"),
  )

  play(() => {
    (seller, tab) = (sample_shop().seller, open_tab("/?tune=DUDUDUDDDU"))
    tab.set_network(:late_reply(1.5s), only: "/_calls/finder/search")
    tab.click("Not it? Show 2 long shots")
    wait(5s)
    expect tab.is_visible("2 long shots")

    tab.set_network(:late_reply(1.5s), only: "/_calls/")
    tab.click(button)
    seller.send(Server.pieces.remove(Seen.of(entry(id_of_piece("Für Elise")))))
    wait(10s)
    expect tab.address() == address
  })
}

test "the address is corrected after Back too" with scenarios, test_tabs {
  link = each("Find a tune", "Catalog")
  play(() => {
    (seller, tab) = (sample_shop().seller, open_tab("/?tune=DUDUDUDDDU&show=long_shots"))
    tab.click(link)
    seller.send(Server.pieces.remove(Seen.of(entry(id_of_piece("Für Elise")))))
    tab.back()
    wait(5s)
    expect outline(tab) == "2 pieces could be it | 1 2" and tab.address() == "/?tune=DUDUDUDDDU"
    tab.forward()
    expect tab.address() == if link == "Catalog" { "/pieces" } else { "/" }
  })
}

type AskedPage = Int where -1 <= it <= 3

// The best piece makes long shots of the studies, and the seventh study gives them a second page.
type Move =
  | open(group: Group, page: AskedPage)
  | other_group
  | next_page
  | back
  | toggle_best
  | toggle_seventh

type Moves = List<Move> where it.size <= 8

// Thirteen presses of Same give it this score.
fn study(title: state.Title, score: Int) -> Details {
  Details { ..ode, title, notes: "C4 ".repeat(score + 1) }
}

fn toggle(seller: TestClient, piece: Details) {
  if seller.send(Server.catalog.list()).any(it => it.title == piece.title) {
    seller.send(Server.pieces.remove(Seen.of(entry(id_of_piece(piece.title)))))
  } else {
    _ = seller.send(Server.pieces.add(piece))
  }
}

fn shown(tab: BrowserTab) -> (Group, Int) {
  is_long = tab.has_text(css("#results-heading"), "long shot")
  page = tab.texts(css(".results [aria-current]")).first()?.to_int() else 1
  (if is_long { :long_shots } else { :likely }, page)
}

fn asked(tab: BrowserTab) -> (Group, Int) {
  pairs = Map.of(
    tab.address().split('&').list(),
    pair => (Text(pair.cut('=').0), Text(pair.cut('=').1 else "")),
  )
  (
    Group.from_name(pairs.get("show") else "likely") else :likely,
    pairs.get("page")?.to_int() else 1,
  )
}

test "the address says the list and the page that are shown, and Back skips its corrections" (
  moves: Moves,
) with scenarios, test_tabs {
  set_time_limit(5m)
  play(() => {
    (seller, best, seventh) = (signed_in("admin"), study("Best", 13), study("Seventh", 8))
    for piece in [best, seventh] + List.filled(6, study("Study", 8)) {
      _ = seller.send(Server.pieces.add(piece))
    }

    tab = open_tab("/?tune=U")
    var steps_back = 0
    for move in [Move.open(:long_shots, 2)] + moves + [Move.toggle_seventh, Move.toggle_best] {
      match move {
        :open(group, page) => {
          // Each has its own presses, since opening the same address again isn't a step.
          steps_back += 1
          tab.visit("/?tune={"S".repeat(12 + steps_back)}&show={group.name}&page={page}")
        }
        :other_group => if tab.count(css(".other-group")) > 0 { tab.click(css(".other-group")) }
        :next_page => if tab.count(role(:button, "Page 2")) > 0 {
          tab.click("Page 2")
          expect shown(tab).1 == 2
        }
        :back => if steps_back > 1 {
          tab.back()
          steps_back -= 1
        }
        :toggle_best => toggle(seller, best)
        :toggle_seventh => toggle(seller, seventh)
      }

      wait(2s)
      expect asked(tab) == shown(tab)
    }

    for _ in 0..steps_back { tab.back() }
    expect tab.address() == "/?tune=U"
  })
}
