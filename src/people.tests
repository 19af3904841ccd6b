import tasks
import test_tabs { css, open_tab }
import server/scenarios { TestClient, anonymous, checkpoint }
import ./account { joined, mailed_code, signed_in }
import ./main { play }
import ./people
import ./reservations { counts, reserving }
import ./reset
import ./roles { Role }
import ./sample { sample_shop }
import ./stock { shop_with }
import ./counter

// Returns someone whom the admin has invited, and their account's id.
pub fn invited(name: Str, role: Role = :customer) -> (TestClient, Text) {
  (admin, since) = (signed_in("admin"), checkpoint())
  admin.send(Server.people.invite(name, "{name}@example.com", role))
  anonymous().send(Server.reset.set_password(mailed_code(name, since), "a-password"))
  (signed_in(name), id_of(admin, name))
}

pub fn id_of(staff: TestClient, name: Str) -> Text {
  everyone = staff.send(Server.people.list())
  copy (everyone.first_where(it => it.email == "{name}@example.com") else panic("not listed")).id
}

test "an admin invites someone as a seller, demotes them, and disables them"
    with scenarios, test_tabs {
  play(() => {
    (office, since) = (signed_in("admin").open_tab("/account"), checkpoint())
    office.click("Account menu")
    office.click("People")
    office.type("Their name", "ann")
    office.type("Their email", "ann@example.com")
    office.type("Their role", "seller")
    office.click("Invite")
    anonymous().send(Server.reset.set_password(mailed_code("ann", since), "a-password"))

    ann = signed_in("ann")
    expect ann.send(Server.people.list()).size == 2
    office.click("Make ann@example.com customer")
    expect ann.send(Server.people.list()) fails e and e.kind is :forbidden
    for button in ["Disable ann@example.com", "Disable"] { office.click(button) }
    expect ann.send(Server.people.list()) fails e and e.kind is :signed_out
  })
}

test "staff can't give a role, or change their equals or an admin" with scenarios {
  play(() => {
    ((ann, _), _) = (invited("ann", :seller), invited("bo", :seller))
    inviting = Server.people.invite("cy", "cy@example.com", :seller)
    expect ann.send(inviting) fails e and e.kind is :forbidden
    for person in ann.send(Server.people.list()) {
      expect ann.send(Server.people.set_disabled(person.id, true)) fails e and e.kind is :forbidden
    }
  })
}

test "an admin can disable another, even the first, but not themselves" with scenarios {
  play(() => {
    ((ann, ann_id), first) = (invited("ann", :admin), signed_in("admin"))
    ann.send(Server.people.set_disabled(id_of(ann, "admin"), true))
    expect first.send(Server.people.list()) fails e and e.kind is :signed_out
    expect ann.send(Server.people.set_disabled(ann_id, true)) fails e and e.kind is :forbidden
  })
}

test "disabling an account puts back its copies, and enabling it doesn't restore them"
    with scenarios, test_tabs {
  play(() => {
    (shop, ann, bo) = (sample_shop(), joined("ann"), joined("bo"))
    for customer in [copy ann, copy bo] { _ = shop.reserve(customer, "Open Strings") }
    shop.seller.send(Server.counter.mark_ready(shop.reserve(ann, "Parlor Favorites")))
    (office, till) = (shop.seller.open_tab("/people"), shop.seller.open_tab("/counter"))

    for button in ["Disable ann@example.com", "Disable"] { office.click(button) }
    till.reload()
    expect till.texts(css(".customer")) == ["bo"]
    till.click("Past")
    expect till.texts(css(".customer")) == ["ann", "ann"]
    expect till.texts(css("td .badge")) == ["Put back by the shop", "Put back by the shop"]
    stocked = ["Open Strings", "Parlor Favorites"].map(name => shop.stocked(name))
    expect stocked.map(it => (it.details.copies, it.reserved)) == [(2, 1), (1, 0)]
    _ = shop.reserve(bo, "Parlor Favorites")

    office.click("Enable ann@example.com")
    expect signed_in("ann").send(Server.reservations.mine()).map(it => it.status)
      == [:put_back, :put_back]
  })
}

test "Disable asks first, and declining changes nothing" with scenarios, test_tabs {
  play(() => {
    (shop, ann) = (sample_shop(), joined("ann"))
    _ = shop.reserve(ann, "Open Strings")
    office = shop.seller.open_tab("/people")
    office.click("Disable ann@example.com")
    expect office.has_text(css("dialog"), "Disable ann (ann@example.com)?")
    expect office.has_text(css("dialog"), "their open reservations will be put back")
    office.click("Cancel")
    expect ann.send(Server.reservations.mine()).map(it => it.status) == [:asked]

    for button in ["Disable ann@example.com", "Disable"] { office.click(button) }
    expect ann.send(Server.reservations.mine()) fails e and e.kind is :signed_out
    expect shop.seller.send(Server.counter.past()).map(it => it.status) == [:put_back]
    expect office.is_visible("Enable ann@example.com")
  })
}

test "if disabling is refused, nothing is put back" with scenarios {
  play(() => {
    (shop, (sue, _)) = (shop_with(1), invited("sue", :seller))
    _ = shop.seller.send(reserving(shop.edition_id))
    for caller in [sue, copy shop.seller, joined("ann")] {
      expect caller.send(Server.people.set_disabled(id_of(shop.seller, "admin"), true)) fails e
        and e.kind is :forbidden
    }

    expect counts(shop) == (1, 1, 0)
  })
}

test "a customer who reserves just as they're disabled is left with no copy" with scenarios {
  set_time_limit(120s)
  play(() => {
    (shop, ann) = (shop_with(1), joined("ann"))
    disabling = Server.people.set_disabled(id_of(shop.seller, "ann"), true)
    _ = simulate(only: [], () => tasks.map_index(2, i => {
      if i == 0 {
        shop.seller.send(disabling)
      } else {
        _ = ann.post_call(reserving(shop.edition_id))
      }
    }))

    expect counts(shop) == (1, 0, 1)
  })
}
