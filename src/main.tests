// Scenes run the real main on a simulated network, disk and clock.
import calls { Seen }
import server/scenarios { TestClient, kill, start }
import ../share/editions { Description, Money }
import ../share/status { Status }
import ./counter
import ./helpers/accounts { id_of, joined, signed_in }
import ./helpers/shops { Shop, first_steps, reserving, shop_with }
import ./people
import ./reservations
import ./stock

// Starts the server and runs a scene.
pub fn play(scene: fn()) {
  settings: [Str] = [
    "ADMIN_EMAIL=admin@example.com",
    "ADMIN_PASSWORD=a-password",
    "SMTP={scenarios.mail_relay_address("smtp")}",
    "MAIL_FROM=app@example.com",
    "SITE_URL=https://app.example",
  ]

  scenarios.run(main, settings: settings, scene)
}

// ## The server against a plain model of a shop with one edition

// The admin is the seller, and may reserve too.
type Person = ann | bo | admin
type Few = Int where 0 <= it <= 3

// A Few that picks a reservation counts back from the newest.
type Action =
  | reserve(Person)
  | cancel(Person, Few)
  | mark_ready(Few)
  | collect(Few)
  | put_back(Few)
  | sell
  | restock(copies: Few, cents: Few)
  | rewrite(is_renamed: Bool, is_for_violin: Bool, is_easy: Bool)
  | disable_and_enable(Person)
  | restart

type Actions = List<Action> where it.size <= 16

data Hold { id: Text, person: Person, status: Status = :asked, price: Money }
data Model { description: Description, copies: Int, holds: List<Hold> = [] }

fn Model.open(self) -> List<Hold> { @holds.filter(hold => hold.status is :asked | :ready) }

// Takes the action in both, and expects the server to accept it just if the model does.
fn Model.act(edit self, shop: Shop, edit clients: [TestClient], action: Action) {
  open = @open()
  match action {
    :reserve(person) => {
      call = reserving(shop.edition_id, @description)
      if open.size < @copies and open.all(hold => hold.person != person) {
        @holds.push(Hold { id: clients[Int(person)].send(call), person, price: @description.price })
      } else {
        expect clients[Int(person)].send(call) fails e and e.kind is :invalid
      }
    }
    :cancel(person, back) => @move(clients[Int(person)], person, back, :canceled)
    :mark_ready(back) => @move(shop.seller, :admin, back, :ready)
    :collect(back) => @move(shop.seller, :admin, back, :collected)
    :put_back(back) => @move(shop.seller, :admin, back, :put_back)
    :sell => if open.size < @copies {
      shop.seller.send(Server.stock.sell_one(shop.edition_id))
      @copies -= 1
    } else {
      expect shop.seller.send(Server.stock.sell_one(shop.edition_id)) fails e and e.kind is :invalid
    }
    :restock(copies, cents) => {
      description = Description { ..@description, price: Money.units(cents) }
      if copies >= open.size {
        shop.change_to(description, copies)
        (@description, @copies) = (description, copies)
      } else {
        expect shop.change_to(description, copies) fails e and e.kind is :invalid
      }
    }
    :rewrite(is_renamed, is_for_violin, is_easy) => {
      description = Description {
        name: if is_renamed { "Second Steps" } else { "First Steps" },
        instrument: if is_for_violin { :violin } else { :piano },
        level: if is_easy { :easy } else { :beginner },
        price: @description.price,
      }

      if open.is_empty() or Description { ..description, name: @description.name } == @description {
        shop.change_to(description, @copies)
        @description = description
      } else {
        expect shop.change_to(description, @copies + 1) fails e and e.kind is :invalid
      }
    }
    :disable_and_enable(:admin) => {
      disabling = Server.people.set_disabled(id_of(shop.seller, "admin"), true)
      expect shop.seller.send(disabling) fails e and e.kind is :forbidden
    }
    :disable_and_enable(person) => {
      id = id_of(shop.seller, person.name)
      for is_disabled in [true, false] {
        _ = shop.seller.send(Server.people.set_disabled(id, is_disabled))
      }

      clients[Int(person)] = signed_in(person.name)
      for edit hold in @holds {
        if hold.person == person and hold.status is :asked | :ready { hold.status = :put_back }
      }
    }
    :restart => {
      kill()
      start([])
    }
  }
}

fn Model.move(edit self, client: TestClient, person: Person, back: Few, status: Status) {
  edit hold = @holds[@holds.size - 1 - back % @holds.size]
  call = match status {
    :ready => Server.counter.mark_ready(hold.id)
    :collected => Server.counter.mark_collected(hold.id)
    :put_back => Server.counter.put_back(hold.id)
    else => Server.reservations.cancel(hold.id)
  }

  if status is :canceled and person != hold.person {
    expect client.send(call) fails e
      and e.kind == if person is :admin { :forbidden } else { :not_found }
  } else if hold.status is not :asked | :ready or hold.status == status {
    expect client.send(call) fails e and e.kind is :invalid
  } else {
    client.send(call)
    hold.status = status
    if status is :collected { @copies -= 1 }
  }
}

fn Model.compare(self, shop: Shop, clients: [TestClient]) {
  open = @open()
  expect shop.counts() == (@copies, open.size, @copies - open.size)
  expect shop.stocked().details.description == @description
  for person in Person.all {
    theirs = @holds.filter(hold => hold.person == person).reversed()
    listed = clients[Int(person)].send(Server.reservations.mine())
    expect listed.map(it => (it.id, it.status, Money(it.terms.description.price)))
      == theirs.map(it => (it.id, it.status, it.price))
  }

  ended = @holds.filter(hold => not open.has(hold))
  for (query, holds) in [(Server.counter.open(), open), (Server.counter.past(), ended)] {
    tickets = shop.seller.send(query).sorted_by(it => it.id)
    expect tickets.map(it => (it.id, it.status, it.email))
      == holds.map(it => (it.id, it.status, "{it.person.name}@example.com"))
  }
}

test "the shop agrees with a plain list of reservations" (actions: Actions) with scenarios {
  set_time_limit(5m)
  play(() => {
    shop = shop_with(2)
    var clients = [joined("ann"), joined("bo"), copy shop.seller]
    var model = Model { description: first_steps, copies: 2 }
    for action in [Action.reserve(:ann)] + actions {
      model.act(shop, edit clients, action)
      model.compare(shop, clients)
    }
  })
}
