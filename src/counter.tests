import calls { Edit, Seen }
import tasks
import test_tabs { BrowserTab, becomes_true, css }
import server/scenarios { wait }
import ../share/editions { Description, Instrument, Level }
import ../share/status { Status }
import ./helpers/accounts { invited, joined, joined_as, signed_in }
import ./helpers/shops {
  Shop, close_shop_for, entry, first_steps, ode, reserving, sample_shop, shop_with,
}
import ./main { play }
import ./pieces
import ./reservations
import ./stock

test "collecting takes a copy out of the stock, and putting one back frees it" with scenarios {
  play(() => {
    (shop, (sue, _)) = (shop_with(3), invited("sue", :seller))
    ids = ["ann", "bo"].map(name => joined(name).send(reserving(shop.edition_id)))
    sue.send(Server.counter.mark_ready(ids[0]))
    expect shop.counts() == (3, 2, 1)
    sue.send(Server.counter.mark_collected(ids[0]))
    expect sue.send(Server.counter.mark_collected(ids[0])) fails e
      and e.message == "That copy has already been collected."
    expect shop.counts() == (2, 1, 1)
    sue.send(Server.counter.put_back(ids[1]))
    expect sue.send(Server.counter.mark_ready(ids[1])) fails e
      and e.message == "That copy has been put back on the shelf."
    expect shop.counts() == (2, 0, 2)
  })
}

test "if a customer cancels as the seller hands the copy over, just one of them succeeds"
    with scenarios {
  play(() => {
    (shop, ann) = (shop_with(1), joined("ann"))
    id = ann.send(reserving(shop.edition_id))
    attempts = [
      (ann, Server.reservations.cancel(id)),
      (copy shop.seller, Server.counter.mark_collected(id)),
    ]
    worked = simulate(only: [], () => {
      tasks.map_index(2, i => attempts[i].0.post_call(attempts[i].1).status() < 300)
    })

    expect worked[0] != worked[1]
    expect shop.counts() == if worked[0] { (1, 0, 1) } else { (0, 0, 0) }
  })
}

test "a customer can't work the counter, even for their own copy" with scenarios {
  play(() => {
    ann = joined("ann")
    id = ann.send(reserving(shop_with(1).edition_id))
    for call in [
      Server.counter.mark_ready(id),
      Server.counter.mark_collected(id),
      Server.counter.put_back(id),
    ] {
      expect ann.send(call) fails e and e.kind is :forbidden
    }

    for call in [Server.counter.open(), Server.counter.past()] {
      expect ann.send(call) fails e and e.kind is :forbidden
    }
  })
}

test "a past reservation outlasts its piece" with scenarios {
  play(() => {
    (shop, ann) = (shop_with(1), joined("ann"))
    shop.seller.send(Server.counter.mark_collected(ann.send(reserving(shop.edition_id))))
    shop.seller.send(Server.pieces.remove(Seen.of(entry(shop.piece_id))))
    expect ann.send(Server.reservations.mine())[0].terms.title == "Ode to Joy"
    expect shop.seller.send(Server.counter.past())[0].terms.title == "Ode to Joy"
  })
}

test "the counter lists the last 500 reservations that ended, newest first" with scenarios {
  set_time_limit(120s)
  play(() => {
    (shop, ann) = (shop_with(2), joined("ann"))
    first_made = joined("bo").send(reserving(shop.edition_id))
    var ended = List<Text>()
    for _ in 0..500 {
      id = ann.send(reserving(shop.edition_id))
      shop.seller.send(Server.counter.put_back(id))
      ended.push(id)
    }

    wait(1s)
    shop.seller.send(Server.counter.put_back(first_made))
    ended.push(first_made)
    expect shop.seller.send(Server.counter.past()).map(it => it.id) == ended[1..].reversed()
  })
}

test "a customer who keeps reserving and canceling can't push a sale off the counter's list"
    with scenarios {
  set_time_limit(120s)
  play(() => {
    (shop, ann) = (shop_with(2), joined("ann"))
    sold = joined("bo").send(reserving(shop.edition_id))
    shop.seller.send(Server.counter.mark_collected(sold))
    for _ in 0..500 {
      id = ann.send(reserving(shop.edition_id)) catch refusal {
        expect refusal.kind is :invalid
        break
      }

      ann.send(Server.reservations.cancel(id))
    }

    expect shop.seller.send(Server.counter.past()).any(it => it.id == sold)
  })
}

test "a copy is overdue fourteen days after it's set aside, but is still kept"
    with scenarios, test_tabs {
  play(() => {
    id = joined("ann").send(reserving(shop_with(1).edition_id))
    close_shop_for(20 * 24h)
    expect not signed_in("admin").send(Server.counter.open())[0].is_overdue
    signed_in("admin").send(Server.counter.mark_ready(id))
    close_shop_for(14 * 24h - 1h)
    expect not signed_in("admin").send(Server.counter.open())[0].is_overdue
    close_shop_for(2h)
    tab = signed_in("admin").open_tab("/counter")
    expect tab.texts(css("dd")) == ["0", "1", "1"] and tab.texts(css("td .badge")) == ["Overdue"]
    signed_in("admin").send(Server.counter.mark_collected(id))
  })
}

test "a seller works through the requests, and the customer sees each step"
    with scenarios, test_tabs {
  set_time_limit(120s)
  play(() => {
    (shop, customers) = (shop_with(3), ["ann", "bo", "cy"].map(joined))
    for customer in customers { _ = customer.send(reserving(shop.edition_id)) }
    (till, ann) = (shop.seller.open_tab("/counter"), customers[0].open_tab("/reservations"))
    expect till.texts(css(".customer")) == ["ann", "bo", "cy"] and till.is_visible("bo@example.com")
    expect ann.count(css("nav a[href='/counter']")) == 0

    till.click("Ready: ann's Ode to Joy")
    expect till.texts(css("dd")) == ["2", "1", "0"] and till.texts(css("nav .badge")) == ["2"]
    expect till.texts(css("td .badge")) == ["To fetch", "To fetch", "Set aside"]
    expect becomes_true(5s, () => ann.is_visible("Ready to collect"))

    wait(1s)
    till.click("Collected: ann's Ode to Joy")
    expect till.is_visible("First Steps, with $4.50 to pay.")
    till.click("Mark collected")
    expect becomes_true(5s, () => ann.texts(css(".past .badge")) == ["Collected"])

    wait(1s)
    for button in ["Put back: cy's Ode to Joy", "Put it back"] { till.click(button) }
    expect till.texts(css(".customer")) == ["bo"] and till.is_visible("$4.50")
    till.click("Past")
    expect till.texts(css(".customer")) == ["cy", "ann"]
    expect till.texts(css("td .badge")) == ["Put back by the shop", "Collected"]
  })
}

fn customers_found(till: BrowserTab, words: Str) -> List<Text> {
  till.type("Find a customer or piece", words)
  wait(1s)
  till.texts(css(".customer"))
}

test "the counter's search finds an instrument, a level and a status" with scenarios, test_tabs {
  play(() => {
    shop = sample_shop()
    _ = shop.reserve(joined("ann"), "Open Strings")
    shop.seller.send(Server.counter.mark_ready(shop.reserve(joined("bo"), "Parlor Favorites")))
    till = shop.seller.open_tab("/counter")
    for words in ["violin", "fetch"] { expect customers_found(till, words) == ["ann"] }
    for words in ["easy", "set aside"] { expect customers_found(till, words) == ["bo"] }
    for words in ["asked", "overdue"] { expect customers_found(till, words).is_empty() }
    till.close()

    close_shop_for(15 * 24h)
    expect customers_found(signed_in("admin").open_tab("/counter"), "overdue") == ["bo"]
  })
}

// Leaves a reservation at each stage, under a name of its own. The first is overdue.
fn reserve_at_every_stage(shop: Shop, instruments: [Instrument]) {
  for i, status in [Status.ready, :asked, :ready, :collected, :canceled, :put_back] {
    (instrument, level) = (instruments[i % instruments.size], Level.all[i % Level.all.size])
    (customer, description) = (joined("c{i}"), Description { ..first_steps, instrument, level })
    seller = signed_in("admin")
    edition_id = seller.send(Server.stock.add(shop.piece_id, stock.Details { description }))
    id = customer.send(reserving(edition_id, description))
    match status {
      :asked => {}
      :ready => seller.send(Server.counter.mark_ready(id))
      :collected => seller.send(Server.counter.mark_collected(id))
      :canceled => customer.send(Server.reservations.cancel(id))
      :put_back => seller.send(Server.counter.put_back(id))
    }

    if i == 0 { close_shop_for(15 * 24h) }
  }
}

// Gives what each row says of its customer, piece, edition and status.
fn rows_shown(till: BrowserTab) -> List<Text> {
  (cells, badges) = (till.texts(css("td .free-text")), till.texts(css("td .badge")))
  List.filled_by(badges.size, i => "{cells[2 * i]} {cells[2 * i + 1]} {badges[i]}".lower_ascii())
}

test "a search at the counter finds just the rows that show its words" with scenarios, test_tabs {
  set_time_limit(5m)
  first = 6 * each(0..Instrument.all.size.ceil_div(6))
  play(() => {
    instruments = Instrument.all[first..min(first + 6, Instrument.all.size)]
    reserve_at_every_stage(shop_with(1), instruments)
    till = signed_in("admin").open_tab("/counter")
    var searches: List<Text> = [
      "To fetch", "Set aside", "Overdue", "c1@example.com", "Ode to Joy", "First Steps",
    ]
    searches.append(instruments.map(it => Text(it.label)))
    searches.append(Level.all.map(it => Text(it.label)))
    for status in Status.all { searches.extend([Text(status.name), Text(status.label)]) }

    for pile in ["Open", "Past"] {
      till.click(pile)
      rows = rows_shown(till)
      expect rows.size == 3
      for search in searches {
        _ = customers_found(till, search)
        words = search.lower_ascii().split(' ').map(word => Text(word))
        expect (search, rows_shown(till))
          == (search, rows.filter(row => words.all(word => row.contains(word))))
      }
    }
  })
}

test "the counter's buttons fit on a phone" with scenarios, test_tabs {
  set_time_limit(120s)
  play(() => {
    shop = shop_with(1)
    _ = joined("ann").send(reserving(shop.edition_id))
    tab = shop.seller.open_tab("/counter")
    tab.resize(390, 800)
    button = tab.bounding_box("Put back: ann's Ode to Joy")
    expect button.x + button.width <= 390.0
  })
}

test "one customer's long name doesn't push the counter's buttons off the screen"
    with scenarios, test_tabs {
  set_time_limit(120s)
  play(() => {
    shop = shop_with(2)
    for customer in [joined("ann"), joined_as("wu", "W".repeat(100))] {
      _ = customer.send(reserving(shop.edition_id))
    }

    tab = shop.seller.open_tab("/counter")
    tab.resize(1280, 800)
    button = tab.bounding_box("Put back: ann's Ode to Joy")
    expect button.x + button.width <= 1280.0
  })
}

test "the counter's buttons fit even if every text is as long and wide as it may be"
    with scenarios, test_tabs {
  set_time_limit(120s)
  play(() => {
    (shop, description) = (shop_with(1), Description { name: "W".repeat(100), price: 9_999.99 })
    longest = pieces.Details { ..ode, title: "W".repeat(120) }
    _ = shop.seller.send(Server.pieces.change(shop.piece_id, Edit.of(ode, longest)))
    shop.change_to(description, 1)
    customer = joined_as("w".repeat(64), "W".repeat(100))
    _ = customer.send(reserving(shop.edition_id, description))
    tab = shop.seller.open_tab("/counter")
    for width in [390, 800, 1024, 1280] {
      tab.resize(width, 800)
      button = tab.bounding_box(css("td button", text: "Put back"))
      expect button.x + button.width <= F64(width)
    }
  })
}
