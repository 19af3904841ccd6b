import tasks
import test_tabs { becomes_true, css, open_tab }
import server/scenarios { TestClient, anonymous, checkpoint, kill, start }
import ./helpers/accounts { accept, id_of, invitation, invited, joined, mailed_code, signed_in }
import ./helpers/shops { reserving, sample_shop, shop_with }
import ./main { play }
import ./people
import ./reservations
import ./reset
import ./roles { Role }
import ./counter

test "an admin invites someone as a seller, demotes them, and disables them"
    with scenarios, test_tabs {
  play(() => {
    (office, since) = (signed_in("admin").open_tab("/account"), checkpoint())
    office.click("Account menu")
    office.click("People")
    office.type("Their name", "ann")
    office.type("Their email", "ann@example.com")
    office.type("Their role", "seller")
    office.click("Invite")
    accept(mailed_code("ann", since))

    ann = signed_in("ann")
    expect ann.send(Server.people.list()).size == 2
    office.click("Make ann@example.com customer")
    expect ann.send(Server.people.list()) fails e and e.kind is :forbidden
    for button in ["Disable ann@example.com", "Disable"] { office.click(button) }
    expect ann.send(Server.people.list()) fails e and e.kind is :signed_out
  })
}

test "staff can't give a role, or change their equals or an admin" with scenarios {
  play(() => {
    ((ann, _), _) = (invited("ann", :seller), invited("bo", :seller))
    inviting = Server.people.invite("cy", "cy@example.com", :seller)
    expect ann.send(inviting) fails e and e.kind is :forbidden
    for person in ann.send(Server.people.list()) {
      expect ann.send(Server.people.set_disabled(person.id, true)) fails e and e.kind is :forbidden
    }
  })
}

test "an admin can disable another, even the first, but not themselves" with scenarios {
  play(() => {
    ((ann, ann_id), first) = (invited("ann", :admin), signed_in("admin"))
    _ = ann.send(Server.people.set_disabled(id_of(ann, "admin"), true))
    expect first.send(Server.people.list()) fails e and e.kind is :signed_out
    expect ann.send(Server.people.set_disabled(ann_id, true)) fails e and e.kind is :forbidden
  })
}

test "disabling an account puts back its copies, and enabling it doesn't restore them"
    with scenarios, test_tabs {
  play(() => {
    (shop, ann, bo) = (sample_shop(), joined("ann"), joined("bo"))
    for customer in [copy ann, copy bo] { _ = shop.reserve(customer, "Open Strings") }
    shop.seller.send(Server.counter.mark_ready(shop.reserve(ann, "Parlor Favorites")))
    (office, till) = (shop.seller.open_tab("/people"), shop.seller.open_tab("/counter"))

    for button in ["Disable ann@example.com", "Disable"] { office.click(button) }
    till.reload()
    expect till.texts(css(".customer")) == ["bo"]
    till.click("Past")
    expect till.texts(css(".customer")) == ["ann", "ann"]
    expect till.texts(css("td .badge")) == ["Put back by the shop", "Put back by the shop"]
    stocked = ["Open Strings", "Parlor Favorites"].map(name => shop.stocked(name))
    expect stocked.map(it => (it.details.copies, it.reserved)) == [(2, 1), (1, 0)]
    _ = shop.reserve(bo, "Parlor Favorites")

    office.click("Enable ann@example.com")
    expect signed_in("ann").send(Server.reservations.mine()).map(it => it.status)
      == [:put_back, :put_back]
  })
}

test "Disable asks first, and declining changes nothing" with scenarios, test_tabs {
  play(() => {
    (shop, ann) = (sample_shop(), joined("ann"))
    _ = shop.reserve(ann, "Open Strings")
    office = shop.seller.open_tab("/people")
    office.click("Disable ann@example.com")
    expect office.has_text(css("dialog"), "Disable ann (ann@example.com)?")
    expect office.has_text(css("dialog"), "their open reservations will be put back")
    office.click("Cancel")
    expect ann.send(Server.reservations.mine()).map(it => it.status) == [:asked]

    for button in ["Disable ann@example.com", "Disable"] { office.click(button) }
    expect ann.send(Server.reservations.mine()) fails e and e.kind is :signed_out
    expect shop.seller.send(Server.counter.past()).map(it => it.status) == [:put_back]
    expect office.is_visible("Enable ann@example.com")
  })
}

test "if disabling is refused, nothing is put back" with scenarios {
  play(() => {
    (shop, (sue, _)) = (shop_with(1), invited("sue", :seller))
    _ = shop.seller.send(reserving(shop.edition_id))
    for caller in [sue, copy shop.seller, joined("ann")] {
      expect caller.send(Server.people.set_disabled(id_of(shop.seller, "admin"), true)) fails e
        and e.kind is :forbidden
    }

    expect shop.counts() == (1, 1, 0)
  })
}

test "a customer who reserves just as they're disabled is left with no copy" with scenarios {
  set_time_limit(120s)
  play(() => {
    (shop, ann) = (shop_with(1), joined("ann"))
    disabling = Server.people.set_disabled(id_of(shop.seller, "ann"), true)
    _ = simulate(only: [], () => tasks.map_index(2, i => {
      if i == 0 {
        _ = shop.seller.send(disabling)
      } else {
        _ = ann.post_call(reserving(shop.edition_id))
      }
    }))

    expect shop.counts() == (1, 0, 1)
  })
}

// ## Invitations, when an admin is disabled or demoted

fn everyone(staff: TestClient) -> List<Text> {
  staff.send(Server.people.list()).map(it => "{it.name}: {it.role.name}")
}

test "disabling or demoting an admin ends every invitation to be a seller or an admin"
    with scenarios, test_tabs {
  set_time_limit(120s)
  button = each("Disable", "seller", "customer")
  play(() => {
    (admin, (eve, eve_id)) = (signed_in("admin"), invited("eve", :admin))
    (eve2, dee) = (invitation(eve, "eve2", :admin), invitation(eve, "dee", :customer))
    _ = eve.send(Server.people.set_role(id_of(eve, "dee"), :admin))
    (cy, sue) = (invitation(eve, "cy", :customer), invitation(admin, "sue", :seller))

    office = admin.open_tab("/people")
    if button == "Disable" {
      for name in ["Disable eve@example.com", "Disable"] { office.click(name) }
    } else {
      office.click("Make eve@example.com {button}")
    }

    for code in [eve2, dee, sue] { expect accept(code) fails e and e.code == "bad-link" }
    expect office.count(css(".list li")) == 3 and office.is_focused(css(".ended"))
    expect office.is_visible("3 invitations have ended. See People for which.")
    expect office.texts(css(".ended p")) == [
      "eve2 (eve2@example.com), as admin",
      "dee (dee@example.com), as admin",
      "sue (sue@example.com), as seller",
    ]

    office.click("Dismiss this list")
    expect office.count(css(".ended")) == 0

    kill()
    start([])
    _ = admin.send(Server.people.set_disabled(eve_id, false))
    for code in [eve2, dee, sue] { expect accept(code) fails e and e.code == "bad-link" }
    accept(cy)
    accept(invitation(admin, "sue", :seller))
    eve_role = if button == "Disable" { "admin" } else { button }
    expect everyone(admin) == ["Admin: admin", "eve: {eve_role}", "cy: customer", "sue: seller"]
  })
}

test "no invitation ends for a refused change, or for a change to anyone but an accepted admin"
    with scenarios {
  play(() => {
    (admin, (_, ann_id)) = (signed_in("admin"), invited("ann"))
    ((_, bo_id), (cy, _)) = (invited("bo", :seller), invited("cy", :seller))
    (sue, al) = (invitation(admin, "sue", :seller), invitation(admin, "al", :admin))
    for id in [ann_id, bo_id] { _ = admin.send(Server.people.set_disabled(id, true)) }
    _ = admin.send(Server.people.set_role(id_of(admin, "al"), :seller))
    for caller in [cy, copy admin] {
      id = id_of(admin, "admin")
      expect caller.send(Server.people.set_disabled(id, true)) fails e and e.kind is :forbidden
      expect caller.send(Server.people.set_role(id, :seller)) fails e and e.kind is :forbidden
    }

    for code in [sue, al] { accept(code) }
    expect everyone(signed_in("sue"))[4..] == ["sue: seller", "al: seller"]
  })
}

test "disabling an admin again ends no invitation, but demoting her then does"
    with scenarios, test_tabs {
  set_time_limit(120s)
  play(() => {
    (admin, (_, eve_id)) = (signed_in("admin"), invited("eve", :admin))
    _ = admin.send(Server.people.set_disabled(eve_id, true))
    sue = invitation(admin, "sue", :seller)
    expect admin.send(Server.people.set_disabled(eve_id, true)).is_empty()
    expect everyone(admin) == ["Admin: admin", "eve: admin", "sue: seller"]

    office = admin.open_tab("/people")
    office.click("Make eve@example.com seller")
    expect office.is_visible("1 invitation has ended. See People for which.")
    expect office.texts(css(".ended p")) == ["sue (sue@example.com), as seller"]
    expect accept(sue) fails e and e.code == "bad-link"
  })
}

test "a customer's link outlasts the admin who sent it, and gives the role of a later promotion"
    with scenarios {
  play(() => {
    (admin, (eve, eve_id)) = (signed_in("admin"), invited("eve", :admin))
    cy = invitation(eve, "cy", :customer)
    expect admin.send(Server.people.set_disabled(eve_id, true)).is_empty()
    expect admin.send(Server.people.set_role(id_of(admin, "cy"), :seller)).is_empty()
    accept(cy)
    expect everyone(signed_in("cy")) == ["Admin: admin", "eve: admin", "cy: seller"]
  })
}

test "an admin is told which invitations ended, even if the reply is lost and he moves on"
    with scenarios, test_tabs {
  set_time_limit(120s)
  play(() => {
    (admin, (eve, _)) = (signed_in("admin"), invited("eve", :admin))
    _ = invitation(eve, "eve2", :admin)
    office = admin.open_tab("/people")
    office.set_network(:lost_reply(1))
    for button in ["Make eve@example.com seller", "Find a tune"] { office.click(button) }
    expect becomes_true(10s, () => office.is_visible("How does it go?"))
    expect office.is_visible("1 invitation has ended. See People for which.")
    for button in ["Account menu", "People"] { office.click(button) }
    expect office.texts(css(".ended p")) == ["eve2 (eve2@example.com), as admin"]
  })
}

test "an admin who invites just as she's removed leaves no invitation" with scenarios {
  set_time_limit(120s)
  is_demoted = each(false, true)
  play(() => {
    (admin, (eve, id)) = (signed_in("admin"), invited("eve", :admin))
    removing = if is_demoted {
      Server.people.set_role(id, :seller)
    } else {
      Server.people.set_disabled(id, true)
    }

    _ = simulate(only: [], () => tasks.map_index(2, i => {
      if i == 0 {
        _ = admin.send(removing)
      } else {
        _ = eve.post_call(Server.people.invite("eve2", "eve2@example.com", :admin))
      }
    }))

    expect admin.send(Server.people.list()).map(it => it.name) == ["Admin", "eve"]
  })
}

test "an invitation that's accepted just as an admin is disabled either works or has ended"
    with scenarios {
  set_time_limit(120s)
  play(() => {
    (admin, (eve, id)) = (signed_in("admin"), invited("eve", :admin))
    accepting = Server.reset.set_password(invitation(eve, "sue", :seller), "a-password")
    wins = simulate(only: [], () => tasks.map_index(2, i => {
      if i == 0 {
        not admin.send(Server.people.set_disabled(id, true)).is_empty()
      } else {
        anonymous().post_call(accepting).status() == 200
      }
    }))

    expect wins[0] != wins[1] and everyone(admin).has("sue: seller") == wins[1]
  })
}

// ### Against a plain model of the accounts

// Eve starts as an admin who has accepted, and Al and Sue start with invitations.
type Guest = eve | al | sue | cy

type Change = invite(Role) | accept | withdraw | set_role(Role) | disable | enable | restart

data Step { guest: Guest, change: Change, is_by_eve: Bool }
type Steps = List<Step> where it.size <= 10

// `link` is the code that should work, if any.
data Account { guest: Guest, role: Role, link: Text?, is_invited: Bool, is_disabled: Bool = false }
data Roster { accounts: List<Account> = [], codes: List<Text> = [] }

fn Roster.find(self, guest: Guest) -> Account? { @accounts.first_where(it => it.guest == guest) }

fn Roster.invite(edit self, sender: TestClient, guest: Guest, role: Role) {
  code = invitation(sender, guest.name, role)
  @codes.push(code)
  @accounts.retain(it => it.guest != guest)
  @accounts.push(Account { guest, role, link: code, is_invited: true })
}

// Takes the step in both. Who may do what is tested above, so a refusal just has to change nothing.
fn Roster.act(edit self, admin: TestClient, caller: TestClient, step: Step) {
  if step.change is :invite(role) { return @invite(caller, step.guest, role) }
  if step.change is :restart {
    kill()
    return start([])
  }

  was = @find(step.guest) else return
  id = id_of(admin, step.guest.name)
  var now: Account? = copy was, told = List<EndedInvitation>()
  match step.change {
    :accept => {
      accept(was.link else return)
      now = Account { ..was, link: none, is_invited: false }
    }
    :withdraw => {
      caller.send(Server.people.withdraw(id))
      now = none
    }
    :set_role(role) => {
      told = caller.send(Server.people.set_role(id, role))
      now = Account { ..was, role }
    }
    :disable => {
      told = caller.send(Server.people.set_disabled(id, true))
      now = Account { ..was, link: none, is_disabled: true }
    }
    :enable => {
      told = caller.send(Server.people.set_disabled(id, false))
      now = Account { ..was, is_disabled: false }
    }
    :invite(_) | :restart => {}
  }

  @accounts.retain(it => it.guest != step.guest)
  account = now else return
  @accounts.push(account)
  has_lost_power = account.role is not :admin or (account.is_disabled and not was.is_disabled)
  ends_them = was.role is :admin and not was.is_invited and has_lost_power
  ended = @accounts.filter(it => ends_them and it.is_invited and it.role is not :customer)
  @accounts.retain(it => not ended.has(it))
  expect told.map(it => "{it.email} {it.role.name}").sorted()
    == ended.map(it => "{it.guest.name}@example.com {it.role.name}").sorted()
}

fn Roster.compare(self, admin: TestClient) {
  listed = admin.send(Server.people.list())[1..].sorted_by(it => it.name)
  expect listed.map(it => (it.name, it.role, it.is_invited, it.is_disabled))
    == @accounts
      .sorted_by(it => it.guest.name)
      .map(it => (Text(it.guest.name), it.role, it.is_invited, it.is_disabled))
}

test "invitations to the staff end just when an admin who has accepted is disabled or demoted" (
  steps: Steps,
) with scenarios {
  set_time_limit(5m)
  play(() => {
    (admin, (eve, _)) = (signed_in("admin"), invited("eve", :admin))
    var roster = Roster {
      accounts: [Account { guest: :eve, role: :admin, link: none, is_invited: false }],
    }

    roster.invite(eve, :al, :admin)
    roster.invite(admin, :sue, :seller)
    for step in steps + [Step { guest: :eve, change: :disable, is_by_eve: false }] {
      roster.act(admin, if step.is_by_eve { eve } else { admin }, step) catch e {
        // The first admin is refused only an address that's taken, or an invitation that's used.
        was = roster.find(step.guest)
        expect (step.is_by_eve and step.change is not :accept)
          or (step.change is :invite(_) and was?.is_disabled == true)
          or (step.change is :invite(_) | :withdraw and was?.is_invited == false)
        expect e.kind is :forbidden | :signed_out | :invalid
      }

      roster.compare(admin)
    }

    // No other link that was ever sent lets anyone in.
    for code in roster.codes {
      has_worked =
        anonymous().post_call(Server.reset.set_password(code, "a-password")).status() == 200
      expect has_worked == roster.accounts.any(it => it.link == code)
    }
  })
}
