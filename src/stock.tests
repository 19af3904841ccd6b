import test_tabs { BrowserTab, becomes_true, css, open_tab, role, wait }
import server/scenarios { TestClient }
import ./account { joined, sign_in_by_form, signed_in }
import ./main { play }
import ./pieces { entry, ode, twinkle }
import ./sample { SampleShop, sample_shop }
import ./counter
import ./reservations

pub const first_steps = Description {
  name: "First Steps",
  instrument: :piano,
  level: :beginner,
  price: 4.50,
}

// A shop that has Ode to Joy in one edition.
pub data Shop { seller: TestClient, piece_id: Text, edition_id: Text }

pub fn shop_with(copies: Copies) -> Shop {
  seller = signed_in("admin")
  piece_id = seller.send(Server.pieces.add(ode))
  edition_id = seller.send(Server.stock.add(piece_id, Details { description: first_steps, copies }))
  Shop { seller, piece_id, edition_id }
}

pub fn Shop.add_edition(self, description: Description, copies: Copies) -> Text {
  @seller.send(Server.stock.add(@piece_id, Details { description, copies }))
}

pub fn Shop.stocked(self) -> Stocked { copy @seller.send(Server.stock.of_piece(@piece_id))[0] }

pub fn Shop.change_to(self, description: Description, copies: Copies) {
  changed = Edit.of(@stocked().details, Details { description, copies })
  _ = @seller.send(Server.stock.change(@edition_id, changed))
}

test "copies are sold one at a time until there are none" with scenarios {
  play(() => {
    shop = shop_with(2)
    selling = Server.stock.sell_one(shop.edition_id)
    for left in [1, 0] {
      shop.seller.send(selling)
      expect entry(shop.piece_id).offers[0].available == left
    }

    expect shop.seller.send(selling) fails e and e.message == "There are no copies left to sell."
  })
}

test "a form that was opened before a sale doesn't bring the copy back" with scenarios {
  play(() => {
    shop = shop_with(2)
    opened = shop.stocked().details
    shop.seller.send(Server.stock.sell_one(shop.edition_id))
    repriced = Edit.of(opened, Details {
      description: Description { ..first_steps, price: 5.00 },
      copies: 2,
    })

    expect shop.seller.send(Server.stock.change(shop.edition_id, repriced)) fails e
      and e.code == "changed_elsewhere"
    expect shop.stocked().details.copies == 1
  })
}

test "removing a piece removes its editions, and no others" with scenarios {
  play(() => {
    (shop, details) = (shop_with(2), Details { description: first_steps })
    other_id = shop.seller.send(Server.pieces.add(twinkle))
    _ = shop.seller.send(Server.stock.add(other_id, details))
    shop.seller.send(Server.pieces.remove(Seen.of(entry(shop.piece_id))))
    expect shop.seller.send(Server.stock.sell_one(shop.edition_id)) fails e and e.kind is :not_found
    expect shop.seller.send(Server.stock.add(shop.piece_id, details)) fails e
      and e.kind is :not_found
    expect entry(other_id).offers.size == 1
  })
}

test "a customer can't touch the stock" with scenarios {
  play(() => {
    (shop, ann) = (shop_with(2), joined("ann"))
    Stocked { id, details, .. } = shop.stocked()
    expect ann.send(Server.stock.add(shop.piece_id, details)) fails e and e.kind is :forbidden
    expect ann.send(Server.stock.change(id, Edit.of(details, details))) fails e
      and e.kind is :forbidden
    expect ann.send(Server.stock.sell_one(id)) fails e and e.kind is :forbidden
    expect ann.send(Server.stock.remove(Seen.of(shop.stocked()))) fails e and e.kind is :forbidden
  })
}

// ## Through the page

test "a seller adds an edition, restocks it, sells one and removes it" with scenarios, test_tabs {
  set_time_limit(120s)
  play(() => {
    seller = signed_in("admin")
    tab = seller.open_tab("/pieces/{seller.send(Server.pieces.add(ode))}")
    tab.click("Add an edition")
    tab.type("Publisher or series", "Urtext")
    tab.type("For", "violin")
    tab.type("Difficulty", "advanced")
    tab.type("Price in USD", "-1")
    tab.click("Save")
    expect tab.is_visible("Enter a price from 0 to 9,999.99.")
    tab.type("Price in USD", "12.5")
    tab.click("Save")
    expect tab.texts(css("td"))[..6] == ["Urtext", "Violin", "Advanced", "$12.50", "1", "0"]
    expect tab.count(css(".level .filled")) == 4

    for button in ["Change Urtext", "Edit or restock"] { tab.click(button) }
    tab.type("Copies in the shop", "6")
    for button in ["Save", "Change Urtext", "Sell one over the counter"] { tab.click(button) }
    expect tab.texts(css("td"))[4] == "5"
    for button in ["Change Urtext", "Remove edition", "Remove"] { tab.click(button) }
    expect tab.is_visible("Add the editions that you stock, so that customers can reserve them.")
  })
}

test "while a copy is reserved, a seller can change its price but not its instrument or level"
    with scenarios, test_tabs {
  set_time_limit(120s)
  play(() => {
    (shop, ann, name) = (sample_shop(), joined("ann"), "First Steps at the Piano")
    (tab, saved) = (shop.seller.open_tab("/pieces/{shop.piece_id}"), shop.stocked(name).details)
    for button in ["Change {name}", "Edit or restock"] { tab.click(button) }
    id = shop.reserve(ann, name)

    tab.type("Price in USD", "5.00")
    for (instrument, level) in [("violin", "beginner"), ("piano", "easy")] {
      tab.type("For", instrument)
      tab.type("Difficulty", level)
      tab.click("Save")
      expect shop.stocked(name).details == saved
      expect tab.has_text(css("dialog"), "first hand over or put back the reserved copies")
    }

    tab.type("Difficulty", "beginner")
    tab.click("Save")
    expect shop.stocked(name).details.description
      == Description { ..saved.description, price: 5.00 }
    expect ann.open_tab("/reservations").is_visible("To pay when you collect: $4.50")

    shop.seller.send(Server.counter.put_back(id))
    for button in ["Change {name}", "Edit or restock"] { tab.click(button) }
    tab.type("For", "violin")
    tab.click("Save")
    expect shop.stocked(name).details.description.instrument is :violin
  })
}

test "the catalog lists each piece's instruments, and adds up its copies"
    with scenarios, test_tabs {
  set_time_limit(120s)
  play(() => {
    shop = shop_with(2)
    _ = shop.add_edition(Description { ..first_steps, instrument: :flute }, 3)
    _ = shop.add_edition(Description { ..first_steps, level: :easy }, 4)
    _ = shop.seller.send(Server.pieces.add(twinkle))
    expect open_tab("/pieces").texts(css("td")).join("|")
      == "Ode to Joy|Beethoven|Piano, Flute|9|Twinkle|Traditional||0"
  })
}

// ## Sales on a bad connection

fn SampleShop.open_stock(self) -> BrowserTab { @seller.open_tab("/pieces/{@piece_id}") }
fn SampleShop.copies(self, name: Str) -> Int { @stocked(name).details.copies }

fn sell(tab: BrowserTab, name: Str) {
  for button in ["Change {name}", "Sell one over the counter"] { tab.click(button) }
}

fn uncounted(tab: BrowserTab) -> List<Text> { tab.texts(css(".uncounted p")) }

test "a second sale counts while the first is on its way, but a double click is one sale"
    with scenarios, test_tabs {
  set_time_limit(120s)
  play(() => {
    (shop, ann) = (sample_shop(), joined("ann"))
    tab = shop.open_stock()
    tab.click("Change The Recital Library")
    tab.double_click("Sell one over the counter")
    wait(10s)
    expect shop.copies("The Recital Library") == 3

    tab.set_network(:late_request(3s))
    sell(tab, "Open Strings")
    wait(1.5s)
    sell(tab, "Open Strings")
    wait(10s)
    expect shop.copies("Open Strings") == 0
    expect shop.reserve(ann, "Open Strings") fails e and e.kind is :invalid
  })
}

test "three sales count as three, offline or after a lost reply" with scenarios, test_tabs {
  set_time_limit(120s)
  is_offline = each(true, false)
  play(() => {
    shop = sample_shop()
    tab = shop.open_stock()
    tab.set_network(if is_offline { :offline } else { :lost_reply(1) })
    for _ in 0..3 {
      sell(tab, "The Recital Library")
      wait(4s)
    }

    tab.set_network(:ok)
    wait(20s)
    expect shop.copies("The Recital Library") == 1
  })
}

test "a sale that has waited can't take a reserved copy, and the seller is told"
    with scenarios, test_tabs {
  set_time_limit(120s)
  play(() => {
    (shop, ann) = (sample_shop(), joined("ann"))
    _ = shop.reserve(ann, "Open Strings")
    tab = shop.open_stock()
    tab.set_network(:offline)
    for _ in 0..2 { sell(tab, "Open Strings") }
    tab.set_network(:ok)
    wait(20s)
    expect shop.copies("Open Strings") == 1 and shop.stocked("Open Strings").reserved == 1
    expect ann.send(Server.reservations.mine()).map(it => it.status) == [:asked]
    expect uncounted(tab)
      == ["A sale of Open Strings (Ode to Joy) wasn't counted. Every copy that's left is reserved."]
  })
}

test "each sale that an outage outlasts is named until it's dismissed, even if storage is full"
    with scenarios, test_tabs {
  set_time_limit(120s)
  is_storage_full = each(false, true)
  play(() => {
    shop = sample_shop()
    tab = shop.open_stock()
    tab.set_storage_full(is_storage_full)
    tab.set_network(:offline)
    for name in ["Open Strings", "Open Strings", "Parlor Favorites"] { sell(tab, name) }
    expect uncounted(tab).is_empty()
    wait(2m)
    tab.set_network(:ok)
    sell(tab, "Open Strings")
    wait(1m)
    expect shop.copies("Open Strings") == 1 and shop.copies("Parlor Favorites") == 1

    why = "(Ode to Joy) wasn't counted. The server can't be reached. Please try again."
    (strings, parlor) = ("A sale of Open Strings {why}", "A sale of Parlor Favorites {why}")
    expect uncounted(tab) == [strings, strings, parlor]
    tab.click("Dismiss the sale of Parlor Favorites")
    expect uncounted(tab) == [strings, strings]
  })
}

test "sales that were waiting when the seller left are named at her next visit, and only to her"
    with scenarios, test_tabs {
  set_time_limit(120s)
  signs_out = each(false, true)
  play(() => {
    shop = sample_shop()
    var tab = shop.open_stock()
    tab.set_network(:offline)
    for name in ["Open Strings", "Parlor Favorites"] { sell(tab, name) }
    if signs_out {
      for button in ["Account menu", "Sign out"] { tab.click(button) }
      wait(1m)
      tab.set_network(:ok)
      wait(10s)
      expect uncounted(tab).is_empty()
      tab.click("Sign in or join")
      sign_in_by_form(tab, "admin", "a-password")
    } else {
      tab.set_network(:lost_request(1_000), optional: true)
      tab.close()
      tab = shop.seller.open_tab("/")
    }

    expect uncounted(tab).size == 2
    for name in ["Open Strings", "Parlor Favorites"] {
      expect tab.is_visible("Dismiss the sale of {name}")
    }
  })
}

// `:lost_replies` and `:lost_requests` lose every sale's, so the page can't learn what became of
// it.
type Connection = quick | slow | offline | lost_reply | lost_replies | lost_requests
type Interruption = nothing | seconds | minutes | visit_catalog | reload

// A sale, and what happens before the next.
data Turn { connection: Connection, is_first_edition: Bool, then: Interruption }
type Turns = List<Turn> where 2 <= it.size <= 5

fn Turn.play(self, shop: SampleShop, tab: BrowserTab, name: Str) {
  match @connection {
    :quick => tab.set_network(:ok)
    :slow => tab.set_network(:late_request(3s), optional: true)
    :offline => tab.set_network(:offline, optional: true)
    :lost_reply => tab.set_network(:lost_reply(1), optional: true)
    :lost_replies => tab.set_network(:lost_reply(1_000), optional: true)
    :lost_requests => tab.set_network(:lost_request(1_000), optional: true)
  }

  // This uses the keyboard, since a message may be over the row.
  for button in ["Change {name}", "Sell one over the counter"] { tab.press_in(button, "enter") }
  wait(1s)
  match @then {
    :nothing => {}
    :seconds => wait(4s)
    :minutes => wait(2m)
    :visit_catalog => {
      tab.click("Catalog")
      tab.set_network(:ok)
      expect becomes_true(1m, () => tab.is_visible("Add a piece"))
      tab.click("Ode to Joy")
    }
    :reload => {
      tab.reload()
      tab.set_network(:ok)
      expect becomes_true(1m, () => tab.is_visible("Change {name}"))
    }
  }
}

test "every sale is counted once, or the seller is told that it wasn't or may not have been" (
  turns: Turns,
) with scenarios, test_tabs {
  set_time_limit(10m)
  play(() => {
    shop = sample_shop()
    (tab, names) = (shop.open_stock(), ["Open Strings", "The Recital Library"])
    at_first = names.map(name => shop.copies(name))
    for turn in turns {
      turn.play(shop, tab, names[if turn.is_first_edition { 0 } else { 1 }])
    }

    tab.set_network(:ok)
    wait(1m)

    for i, name in names {
      entered = turns.count(turn => turn.is_first_edition == (i == 0))
      counted = at_first[i] - shop.copies(name)
      told = tab.texts(role(:alert)).filter(text => text.contains(name))
      refused = told.count(text => text.contains("wasn't counted"))
      in_doubt = told.count(text => text.contains("may not have been counted"))
      expect counted + refused <= entered <= counted + refused + in_doubt

      // Doubt needs a cause, or a page that doubted every sale would pass.
      if turns.all(
        it => it.connection is not :lost_replies | :lost_requests and it.then is not :reload
      ) {
        expect in_doubt == 0
      }
    }
  })
}
