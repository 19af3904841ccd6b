import calls { Edit, ExportCall }
import tasks
import test_tabs { becomes_true, css, open_tab, wait }
import server/scenarios { anonymous, kill, start }
import ./counter
import ./helpers/accounts { ask_for_code, join_by_form, joined }
import ./helpers/shops { close_shop_for, entry, first_steps, ode, reserving, shop_with, twinkle }
import ./main { play }
import ./pieces
import ./stock

test "of five customers who ask at once, only as many succeed as there are copies" with scenarios {
  set_time_limit(120s)
  copies = each(1, 3)
  play(() => {
    (shop, customers) = (shop_with(copies), ["ann", "bo", "cy", "di", "ed"].map(joined))
    simulate(only: [], () => {
      replies = tasks.map_index(5, i => customers[i].post_call(reserving(shop.edition_id)))
      expect replies.count(reply => reply.status() == 200) == copies
      expect replies.count(reply => reply.contains("the last copy has just gone")) == 5 - copies
    })

    expect shop.counts() == (copies, copies, 0)
  })
}

type Rival = customer | sale | recount | removal

test "whatever else takes the last copy as a customer asks for it, just one of them succeeds"
    with scenarios {
  set_time_limit(120s)
  rival = each(Rival.customer, :sale, :recount, :removal)
  play(() => {
    (shop, ann, bo) = (shop_with(1), joined("ann"), joined("bo"))
    seen = shop.stocked()
    emptied = Edit.of(seen.details, stock.Details { ..seen.details, copies: 0 })
    statuses = simulate(only: [], () => tasks.map_index(2, i => {
      if i == 0 { return ann.post_call(reserving(seen.id)).status() }
      reply = match rival {
        :customer => bo.post_call(reserving(seen.id))
        :sale => shop.seller.post_call(Server.stock.sell_one(seen.id))
        :recount => shop.seller.post_call(Server.stock.change(seen.id, emptied))
        :removal => shop.seller.post_call(Server.stock.remove(Seen.of(seen)))
      }

      reply.status()
    }))

    expect statuses.map(status => status / 100).sorted() == [2, 4]
    has_ann_won = statuses[0] == 200
    expect ann.send(Server.reservations.mine()).size == if has_ann_won { 1 } else { 0 }
    if has_ann_won or rival is :customer {
      expect shop.counts() == (1, 1, 0)
    } else if rival is :removal {
      expect entry(shop.piece_id).offers.is_empty()
    } else {
      expect shop.counts() == (0, 0, 0)
    }
  })
}

test "only its customer can cancel a reservation, which frees the copy once" with scenarios {
  play(() => {
    (shop, ann, bo) = (shop_with(1), joined("ann"), joined("bo"))
    canceling = Server.reservations.cancel(ann.send(reserving(shop.edition_id)))
    expect bo.send(canceling) fails e and e.kind is :not_found
    expect shop.seller.send(canceling) fails e and e.kind is :forbidden
    ann.send(canceling)
    expect anonymous().send(reserving(shop.edition_id)) fails e and e.kind is :signed_out
    _ = bo.send(reserving(shop.edition_id))
    expect ann.send(canceling) fails e and e.message == "That reservation has been canceled."
    expect shop.counts() == (1, 1, 0)
  })
}

test "a reserved copy can't be sold, counted away or removed" with scenarios {
  play(() => {
    shop = shop_with(1)
    _ = joined("ann").send(reserving(shop.edition_id))
    expect shop.seller.send(Server.stock.sell_one(shop.edition_id)) fails e
      and e.message == "Every copy that's left is reserved."
    expect shop.change_to(first_steps, 0) fails e
      and e.message.contains("Customers have reserved 1.")
    for removing in [
      Server.stock.remove(Seen.of(shop.stocked())),
      Server.pieces.remove(Seen.of(entry(shop.piece_id))),
    ] {
      expect shop.seller.send(removing) fails e and e.message.contains("has reserved “First Steps”")
    }

    expect shop.counts() == (1, 1, 0)
  })
}

test "a customer gets the price that they saw, or is told that it has changed" with scenarios {
  play(() => {
    (shop, ann) = (shop_with(2), joined("ann"))
    _ = ann.send(reserving(shop.edition_id))
    shop.change_to(Description { ..first_steps, price: 45.00 }, 2)
    expect ann.send(Server.reservations.mine())[0].terms.description.price == 4.50
    expect joined("bo").send(reserving(shop.edition_id)) fails e and e.code == "changed_elsewhere"
  })
}

test "a reserved piece can be corrected, and each reservation has the title of its moment"
    with scenarios {
  play(() => {
    (shop, ann, bo) = (shop_with(2), joined("ann"), joined("bo"))
    _ = ann.send(reserving(shop.edition_id))
    expect shop.seller.send(Server.pieces.change(shop.piece_id, Edit.of(ode, twinkle))) == twinkle
    _ = bo.send(reserving(shop.edition_id))
    expect shop.seller.send(Server.counter.open()).map(it => it.terms.title)
      == ["Ode to Joy", "Twinkle"]
  })
}

test "a customer holds one copy of an edition, and five in all" with scenarios {
  play(() => {
    (shop, ann) = (shop_with(2), joined("ann"))
    first = ann.send(reserving(shop.edition_id))
    expect ann.send(reserving(shop.edition_id)) fails e and e.message.contains("already reserved")
    for _ in 0..4 { _ = ann.send(reserving(shop.add_edition(first_steps, 1))) }
    expect ann.send(reserving(shop.add_edition(first_steps, 1))) fails e
      and e.message.contains("up to 5")
    ann.send(Server.reservations.cancel(first))
    _ = ann.send(reserving(shop.edition_id))
  })
}

test "after canceling twenty times a customer waits a day to reserve, but can still cancel"
    with scenarios {
  set_time_limit(120s)
  play(() => {
    (shop, ann) = (shop_with(2), joined("ann"))
    for _ in 0..19 {
      ann.send(Server.reservations.cancel(ann.send(reserving(shop.edition_id))))
    }

    held = List.filled_by(5, _ => ann.send(reserving(shop.add_edition(first_steps, 1))))
    ann.send(Server.reservations.cancel(held[0]))
    expect ann.send(reserving(shop.edition_id)) fails e
      and e.message.starts_with("You've canceled 20 reservations in the last 24 hours.")
    for id in held[1..] { ann.send(Server.reservations.cancel(id)) }
    _ = joined("bo").send(reserving(shop.edition_id))

    close_shop_for(24h - 1m)
    expect ann.send(reserving(shop.edition_id)) fails e and e.kind is :invalid
    close_shop_for(1m)
    _ = ann.send(reserving(shop.edition_id))
  })
}

test "a teacher can reserve and collect copies for a whole school in a day" with scenarios {
  set_time_limit(120s)
  play(() => {
    (shop, ann) = (shop_with(100), joined("ann"))
    for _ in 0..100 {
      shop.seller.send(Server.counter.mark_collected(ann.send(reserving(shop.edition_id))))
    }

    expect shop.counts() == (0, 0, 0)
  })
}

test "asking twice at once doesn't get a customer past either limit" with scenarios {
  set_time_limit(120s)
  is_same_edition = each(true, false)
  play(() => {
    (shop, ann) = (shop_with(2), joined("ann"))
    held = if is_same_edition { 0 } else { 4 }
    for _ in 0..held { _ = ann.send(reserving(shop.add_edition(first_steps, 1))) }
    ids = [
      copy shop.edition_id,
      if is_same_edition { copy shop.edition_id } else { shop.add_edition(first_steps, 1) },
    ]
    replies = simulate(only: [], () => tasks.map_index(2, i => ann.post_call(reserving(ids[i]))))
    expect replies.count(reply => reply.status() == 200) == 1
    expect ann.send(Server.reservations.mine()).size == held + 1
  })
}

test "a reservation is saved once, even if the server crashes or its disk fails" with scenarios {
  set_time_limit(120s)
  play(() => {
    (shop, ann) = (shop_with(2), joined("ann"))
    same_call = ann.with_header("idempotency-key", "first-reservation")
    _ = simulate(() => same_call.post_call(reserving(shop.edition_id)))
    _ = same_call.send(reserving(shop.edition_id))
    kill()
    start([])
    expect shop.counts() == (2, 1, 1) and ann.send(Server.reservations.mine()).size == 1
  })
}

// ## Through the page

test "a visitor finds a tune, joins without losing it, and has a copy set aside"
    with scenarios, test_tabs {
  play(() => {
    (shop, tab) = (shop_with(2), open_tab("/?tune=SUUSD"))
    tab.type("I play", "piano")
    tab.type("My level", "easy")
    tab.click("Set aside First Steps")
    join_by_form(tab, "ann")
    expect tab.address() == "/?tune=SUUSD" and tab.is_visible("Suggested for you")
    tab.click("Set aside First Steps")
    expect tab.is_visible("Reserved") and not tab.is_visible("Suggested for you")
    expect shop.counts() == (2, 1, 1)
  })
}

test "a visitor who is waiting for their code keeps the form when the last copy goes"
    with scenarios, test_tabs {
  play(() => {
    (shop, bo) = (shop_with(1), joined("bo"))
    tab = open_tab("/pieces/{shop.piece_id}")
    tab.click("Set aside First Steps")
    _ = ask_for_code(tab, "ann")
    _ = bo.send(reserving(shop.edition_id))
    wait(3s)
    expect tab.is_visible("We've emailed you a code.")
  })
}

type Meanwhile = sold | made_harder | edition_removed | tune_corrected | piece_removed

test "whatever the seller does meanwhile, a visitor can finish joining" with scenarios, test_tabs {
  set_time_limit(5m)
  is_searching = each(true, false)
  meanwhile = each(Meanwhile.sold, :made_harder, :edition_removed, :tune_corrected, :piece_removed)
  play(() => {
    shop = shop_with(1)
    tab = open_tab(if is_searching { "/?tune=SUUSDDDD" } else { "/pieces/{shop.piece_id}" })
    tab.type("My level", "easy")
    tab.click("Set aside First Steps")
    code = ask_for_code(tab, "ann")
    match meanwhile {
      :sold => shop.seller.send(Server.stock.sell_one(shop.edition_id))
      :made_harder => shop.change_to(Description { ..first_steps, level: :expert }, 1)
      :edition_removed => shop.seller.send(Server.stock.remove(Seen.of(shop.stocked())))
      :tune_corrected =>
        _ = shop.seller.send(Server.pieces.change(shop.piece_id, Edit.of(ode, twinkle)))
      :piece_removed => shop.seller.send(Server.pieces.remove(Seen.of(entry(shop.piece_id))))
    }

    wait(3s)
    tab.type("Code", code)
    tab.click("Join")
    expect tab.is_visible("My reservations")
  })
}

test "of two customers who both see the last copy, the slower is told that it's gone"
    with scenarios, test_tabs {
  play(() => {
    shop = shop_with(1)
    address = "/pieces/{shop.piece_id}"
    (ann, bo) = (joined("ann").open_tab(address), joined("bo").open_tab(address))
    bo.set_network(:late_request(2s))
    bo.click("Set aside First Steps")
    ann.click("Set aside First Steps")
    expect becomes_true(5s, () => bo.is_visible("Sorry, the last copy has just gone."))
    expect ann.is_visible("Reserved") and not bo.is_visible("Reserved")
    expect bo.is_disabled("Set aside First Steps")
    shop.change_to(first_steps, 3)
    expect becomes_true(5s, () => bo.is_visible("2 available"))
  })
}

test "a customer who has reserved a piece isn't suggested it, even on a slow connection"
    with scenarios, test_tabs {
  play(() => {
    (shop, ann) = (shop_with(2), joined("ann"))
    _ = ann.send(reserving(shop.edition_id))
    tab = ann.open_tab("/pieces/{shop.piece_id}")
    tab.type("I play", "piano")
    tab.type("My level", "easy")
    tab.click("Catalog")
    tab.set_network(:late_reply(5s), only: "/_calls/reservations/holdings")
    tab.click("Ode to Joy")
    expect tab.is_visible("First Steps") and not tab.is_visible("Suggested for you")
    expect becomes_true(10s, () => tab.is_visible("Reserved"))
  })
}

test "a copy is reserved once, whatever the network does" with scenarios, test_tabs {
  play(() => {
    shop = shop_with(3)
    tab = joined("ann").open_tab("/pieces/{shop.piece_id}")
    tab.set_network(each(:lost_request(1), :lost_reply(1), :repeat(5s)))
    tab.click("Set aside First Steps")
    wait(45s)
    expect tab.is_visible("Reserved") and shop.counts() == (3, 1, 2)
  })
}

test "a customer sees what they'll pay, which leaves out what they've canceled"
    with scenarios, test_tabs {
  play(() => {
    (shop, ann) = (shop_with(2), joined("ann"))
    urtext = Description { name: "Urtext", price: 12.75 }
    for customer in [joined("bo"), copy ann] { _ = customer.send(reserving(shop.edition_id)) }
    _ = ann.send(reserving(shop.add_edition(urtext, 1), urtext))
    tab = ann.open_tab("/reservations")
    expect tab.texts(css(".open .price")) == ["$12.75", "$4.50"]
    expect tab.is_visible("To pay when you collect: $17.25")
    for button in [
      "Cancel Ode to Joy, First Steps",
      "Keep it",
      "Cancel Ode to Joy, Urtext",
      "Give it up",
    ] {
      tab.click(button)
    }

    expect tab.is_visible("To pay when you collect: $4.50")
    expect tab.texts(css(".past .badge")) == ["Canceled"]
  })
}
