import test_tabs { BrowserTab, becomes_true, css, open_tab, role, wait }
import server/scenarios { TestClient }
import ./account
import ./helpers/accounts { joined, sign_in_by_form, signed_in }
import ./helpers/shops { entry, first_steps, ode, sample_shop, shop_with, twinkle }
import ./main { play }
import ./pieces
import ./counter
import ./reservations

test "copies are sold one at a time until there are none" with scenarios {
  play(() => {
    shop = shop_with(2)
    selling = Server.stock.sell_one(shop.edition_id)
    for left in [1, 0] {
      shop.seller.send(selling)
      expect entry(shop.piece_id).offers[0].available == left
    }

    expect shop.seller.send(selling) fails e and e.message == "There are no copies left to sell."
  })
}

test "a form that was opened before a sale doesn't bring the copy back" with scenarios {
  play(() => {
    shop = shop_with(2)
    opened = shop.stocked().details
    shop.seller.send(Server.stock.sell_one(shop.edition_id))
    repriced = Edit.of(opened, Details {
      description: Description { ..first_steps, price: 5.00 },
      copies: 2,
    })

    expect shop.seller.send(Server.stock.change(shop.edition_id, repriced)) fails e
      and e.code == "changed_elsewhere"
    expect shop.stocked().details.copies == 1
  })
}

test "removing a piece removes its editions, and no others" with scenarios {
  play(() => {
    (shop, details) = (shop_with(2), Details { description: first_steps })
    other_id = shop.seller.send(Server.pieces.add(twinkle))
    _ = shop.seller.send(Server.stock.add(other_id, details))
    shop.seller.send(Server.pieces.remove(Seen.of(entry(shop.piece_id))))
    expect shop.seller.send(Server.stock.sell_one(shop.edition_id)) fails e and e.kind is :not_found
    expect shop.seller.send(Server.stock.add(shop.piece_id, details)) fails e
      and e.kind is :not_found
    expect entry(other_id).offers.size == 1
  })
}

test "a customer can't touch the stock" with scenarios {
  play(() => {
    (shop, ann) = (shop_with(2), joined("ann"))
    Stocked { id, details, .. } = shop.stocked()
    expect ann.send(Server.stock.add(shop.piece_id, details)) fails e and e.kind is :forbidden
    expect ann.send(Server.stock.change(id, Edit.of(details, details))) fails e
      and e.kind is :forbidden
    expect ann.send(Server.stock.sell_one(id)) fails e and e.kind is :forbidden
    expect ann.send(Server.stock.remove(Seen.of(shop.stocked()))) fails e and e.kind is :forbidden
  })
}

// ## Through the page

test "a seller adds an edition, restocks it, sells one and removes it" with scenarios, test_tabs {
  set_time_limit(120s)
  play(() => {
    seller = signed_in("admin")
    tab = seller.open_tab("/pieces/{seller.send(Server.pieces.add(ode))}")
    tab.click("Add an edition")
    tab.type("Publisher or series", "Urtext")
    tab.type("For", "violin")
    tab.type("Difficulty", "advanced")
    tab.type("Price in USD", "-1")
    tab.click("Save")
    expect tab.is_visible("Enter a price from 0 to 9,999.99.")
    tab.type("Price in USD", "12.5")
    tab.click("Save")
    expect tab.texts(css("td"))[..6] == ["Urtext", "Violin", "Advanced", "$12.50", "1", "0"]
    expect tab.count(css(".level .filled")) == 4

    for button in ["Change Urtext", "Edit or restock"] { tab.click(button) }
    tab.type("Copies in the shop", "6")
    for button in ["Save", "Change Urtext", "Sell one over the counter"] { tab.click(button) }
    expect tab.texts(css("td"))[4] == "5"
    for button in ["Change Urtext", "Remove edition", "Remove"] { tab.click(button) }
    expect tab.is_visible("Add the editions that you stock, so that customers can reserve them.")
  })
}

test "while a copy is reserved, a seller can change its price but not its instrument or level"
    with scenarios, test_tabs {
  set_time_limit(120s)
  play(() => {
    (shop, ann, name) = (sample_shop(), joined("ann"), "First Steps at the Piano")
    (tab, saved) = (shop.open_piece(), shop.stocked(name).details)
    for button in ["Change {name}", "Edit or restock"] { tab.click(button) }
    id = shop.reserve(ann, name)

    tab.type("Price in USD", "5.00")
    for (instrument, level) in [("violin", "beginner"), ("piano", "easy")] {
      tab.type("For", instrument)
      tab.type("Difficulty", level)
      tab.click("Save")
      expect shop.stocked(name).details == saved
      expect tab.has_text(css("dialog"), "first hand over or put back the reserved copies")
    }

    tab.type("Difficulty", "beginner")
    tab.click("Save")
    expect shop.stocked(name).details.description
      == Description { ..saved.description, price: 5.00 }
    expect ann.open_tab("/reservations").is_visible("To pay when you collect: $4.50")

    shop.seller.send(Server.counter.put_back(id))
    for button in ["Change {name}", "Edit or restock"] { tab.click(button) }
    tab.type("For", "violin")
    tab.click("Save")
    expect shop.stocked(name).details.description.instrument is :violin
  })
}

test "the catalog lists each piece's instruments, and adds up its copies"
    with scenarios, test_tabs {
  set_time_limit(120s)
  play(() => {
    shop = shop_with(2)
    _ = shop.add_edition(Description { ..first_steps, instrument: :flute }, 3)
    _ = shop.add_edition(Description { ..first_steps, level: :easy }, 4)
    _ = shop.seller.send(Server.pieces.add(twinkle))
    expect open_tab("/pieces").texts(css("td")).join("|")
      == "Ode to Joy|Beethoven|Piano, Flute|9|Twinkle|Traditional||0"
  })
}

// ## Sales on a bad connection

fn sell(tab: BrowserTab, name: Str) {
  for button in ["Change {name}", "Sell one over the counter"] { tab.click(button) }
}

fn uncounted(tab: BrowserTab) -> List<Text> { tab.texts(css(".uncounted p")) }

test "a second sale counts while the first is on its way, but a double click is one sale"
    with scenarios, test_tabs {
  set_time_limit(120s)
  play(() => {
    (shop, ann) = (sample_shop(), joined("ann"))
    tab = shop.open_piece()
    tab.click("Change The Recital Library")
    tab.double_click("Sell one over the counter")
    wait(10s)
    expect shop.copies("The Recital Library") == 3

    tab.set_network(:late_request(3s))
    sell(tab, "Open Strings")
    wait(1.5s)
    sell(tab, "Open Strings")
    wait(10s)
    expect shop.copies("Open Strings") == 0
    expect shop.reserve(ann, "Open Strings") fails e and e.kind is :invalid
  })
}

test "three sales count as three, offline or after a lost reply" with scenarios, test_tabs {
  set_time_limit(120s)
  is_offline = each(true, false)
  play(() => {
    shop = sample_shop()
    tab = shop.open_piece()
    tab.set_network(if is_offline { :offline } else { :lost_reply(1) })
    for _ in 0..3 {
      sell(tab, "The Recital Library")
      wait(4s)
    }

    tab.set_network(:ok)
    wait(20s)
    expect shop.copies("The Recital Library") == 1
  })
}

test "a sale that has waited can't take a reserved copy, and the seller is told"
    with scenarios, test_tabs {
  set_time_limit(120s)
  play(() => {
    (shop, ann) = (sample_shop(), joined("ann"))
    _ = shop.reserve(ann, "Open Strings")
    tab = shop.open_piece()
    tab.set_network(:offline)
    for _ in 0..2 { sell(tab, "Open Strings") }
    tab.set_network(:ok)
    wait(20s)
    expect shop.copies("Open Strings") == 1 and shop.stocked("Open Strings").reserved == 1
    expect ann.send(Server.reservations.mine()).map(it => it.status) == [:asked]
    expect uncounted(tab)
      == ["A sale of Open Strings (Ode to Joy) wasn't counted. Every copy that's left is reserved."]
  })
}

test "a sale of an edition that was removed meanwhile is named, through reloads, until dismissed"
    with scenarios, test_tabs {
  set_time_limit(120s)
  play(() => {
    shop = sample_shop()
    tab = shop.open_piece()
    sell(tab, "The Recital Library")
    expect tab.is_visible("Sold one copy of The Recital Library.")

    tab.set_network(:offline)
    sell(tab, "Open Strings")
    signed_in("admin").send(Server.stock.remove(Seen.of(shop.stocked("Open Strings"))))
    tab.set_network(:ok)
    wait(20s)
    told =
      "A sale of Open Strings (Ode to Joy) wasn't counted. The shop no longer stocks that edition."
    expect uncounted(tab) == [told]
    tab.reload()
    expect uncounted(tab) == [told]
    tab.click("Dismiss the sale of Open Strings")
    tab.reload()
    expect uncounted(tab).is_empty()
  })
}

test "each sale that an outage outlasts is named until it's dismissed, even if storage is full"
    with scenarios, test_tabs {
  set_time_limit(120s)
  is_storage_full = each(false, true)
  play(() => {
    shop = sample_shop()
    tab = shop.open_piece()
    tab.set_storage_full(is_storage_full)
    tab.set_network(:offline)
    for name in ["Open Strings", "Open Strings", "Parlor Favorites"] { sell(tab, name) }
    expect uncounted(tab).is_empty()
    wait(2m)
    tab.set_network(:ok)
    sell(tab, "Open Strings")
    wait(1m)
    expect shop.copies("Open Strings") == 1 and shop.copies("Parlor Favorites") == 1

    why = "(Ode to Joy) wasn't counted. The server can't be reached. Please try again."
    (strings, parlor) = ("A sale of Open Strings {why}", "A sale of Parlor Favorites {why}")
    expect uncounted(tab) == [strings, strings, parlor]
    tab.click("Dismiss the sale of Parlor Favorites")
    expect uncounted(tab) == [strings, strings]
  })
}

test "sales that were waiting when the seller left are named at her next visit, and only to her"
    with scenarios, test_tabs {
  set_time_limit(120s)
  signs_out = each(false, true)
  play(() => {
    shop = sample_shop()
    var tab = shop.open_piece()
    tab.set_network(:offline)
    for name in ["Open Strings", "Parlor Favorites"] { sell(tab, name) }
    if signs_out {
      for button in ["Account menu", "Sign out"] { tab.click(button) }
      wait(1m)
      tab.set_network(:ok)
      wait(10s)
      expect uncounted(tab).is_empty()
      tab.click("Sign in or join")
      sign_in_by_form(tab, "admin", "a-password")
    } else {
      tab.set_network(:lost_request(1_000), optional: true)
      tab.close()
      tab = shop.seller.open_tab("/")
    }

    expect uncounted(tab).size == 2
    for name in ["Open Strings", "Parlor Favorites"] {
      expect tab.is_visible("Dismiss the sale of {name}")
    }
  })
}

test "a sale that meets an ended session is named once the seller has signed in again"
    with scenarios, test_tabs {
  set_time_limit(120s)
  play(() => {
    shop = sample_shop()
    tab = shop.open_piece()
    tab.set_network(:offline)
    for _ in 0..2 { sell(tab, "Open Strings") }
    signed_in("admin").send(Server.account.change_password("a-password", "another-password"))
    tab.set_network(:ok)
    wait(20s)
    sign_in_by_form(tab, "admin", "another-password")
    told = "A sale of Open Strings (Ode to Joy) wasn't counted. Please sign in."
    expect uncounted(tab) == [told, told]
  })
}

// `:lost_replies` and `:lost_requests` lose every try, so the page can't learn what became of a
// sale.
type Connection = quick | slow | offline | lost_reply | lost_replies | lost_requests
type Interruption = nothing | seconds | minutes | visit_catalog | reload

fn Connection.begin(self, tab: BrowserTab) {
  match self {
    :quick => tab.set_network(:ok)
    :slow => tab.set_network(:late_request(3s))
    :offline => tab.set_network(:offline)
    :lost_reply => tab.set_network(:lost_reply(1))
    :lost_replies => tab.set_network(:lost_reply(1_000))
    :lost_requests => tab.set_network(:lost_request(1_000))
  }
}

// Each ends on the piece's screen.
fn Interruption.play(self, tab: BrowserTab) {
  match self {
    :nothing => {}
    :seconds => wait(4s)
    :minutes => wait(2m)
    :visit_catalog => {
      tab.click("Catalog")
      tab.set_network(:ok)
      expect becomes_true(1m, () => tab.is_visible("Add a piece"))
      tab.click("Ode to Joy")
    }
    :reload => {
      tab.reload()
      tab.set_network(:ok)
      expect becomes_true(1m, () => tab.is_visible("Change Open Strings"))
    }
  }
}

// A message may be over the row, where a click would miss it.
fn sell_by_keys(tab: BrowserTab, name: Str) {
  for button in ["Change {name}", "Sell one over the counter"] { tab.press_in(button, "enter") }
  wait(1s)
}

test "every sale is counted once, or the seller is told that it wasn't or may not have been"
    with scenarios, test_tabs {
  set_time_limit(10m)
  (connection, interruption) = (each(Connection.all), each(Interruption.all))
  play(() => {
    (shop, plenty, scarce) = (sample_shop(), "The Recital Library", "Parlor Favorites")
    tab = shop.open_piece()
    connection.begin(tab)
    for name in [plenty, scarce, plenty] { sell_by_keys(tab, name) }
    interruption.play(tab)
    sell_by_keys(tab, scarce)
    tab.set_network(:ok)
    wait(30s)

    for (name, at_first) in [(plenty, 4), (scarce, 1)] {
      counted = at_first - shop.copies(name)
      told = tab.texts(role(:alert)).filter(text => text.contains(name))
      refused = told.count(text => text.contains("wasn't counted"))
      in_doubt = told.count(text => text.contains("may not have been counted"))
      expect counted + refused <= 2 <= counted + refused + in_doubt

      // Doubt needs a cause, or a page that doubted every sale would pass.
      expect in_doubt == 0
        or connection is :lost_replies | :lost_requests
        or interruption is :reload
    }

    // A new sale isn't taken for another try at one that's in doubt.
    left = shop.copies(plenty)
    sell_by_keys(tab, plenty)
    expect shop.copies(plenty) == left - 1
  })
}
