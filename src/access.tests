import server/access_test { Customer }
import server/scenarios { TestClient, anonymous }
import server/two_worlds
import ./account
import ./helpers/accounts { invitation, invited, joined, signed_in }
import ./helpers/shops { ode, reserving, shop_with }
import ./main { play }
import ./people
import ./pieces { Details }
import ./sample
import ./reset

// This fails if a user can see or change what's another's, or use what's only for staff. It finds
// each export by itself. If the app is meant to share something, list that here.
test "each route keeps users apart" with scenarios {
  set_time_limit(5m)
  access_test.run(play, set_up_users, [
    :shared("/_calls/account/join"),
    :shared("/_calls/reset/*"),
    :shared("/_calls/catalog/*"),
    :shared("/_calls/finder/*"),
    :shared_input("POST /_calls/reservations/reserve", "edition_id"),  // The catalog is everyone's.
  ])
}

// The test above lets a `:shared` route send anything. This one plays a scene twice, changing only
// a secret, and fails if any route then sends an outsider something different.
test "only staff can tell what a member's email address is" with scenarios {
  set_time_limit(5m)
  two_worlds.run(play, worlds => {
    (admin, (bo, _)) = (signed_in("admin"), invited("bo"))
    _ = worlds.secretly_either(
      owner: admin,
      outsiders: [bo, anonymous()],
      () => admin.post_call(Server.people.invite("Ann", "ann@example.com", :customer)),
      () => admin.post_call(Server.people.invite("Ann", "amy@example.com", :customer)),
    )

    for outsider in [bo, anonymous()] { try_other_writes(outsider, "ann@example.com") }
  })
}

// Everyone sees the count go down, so the secret is who took the copy. If it was the last one, an
// outsider who asks for it is refused, and that mustn't tell them either.
test "only a seller can tell who has reserved a copy" with scenarios {
  set_time_limit(5m)
  copies = each(1, 2)
  two_worlds.run(play, worlds => {
    (shop, ann, bo, cy) = (shop_with(copies), joined("ann"), joined("bo"), joined("cy"))
    _ = worlds.secretly_either(
      owner: shop.seller,
      outsiders: [cy, anonymous()],
      () => ann.post_call(reserving(shop.edition_id)),
      () => bo.post_call(reserving(shop.edition_id)),
    )

    for outsider in [copy cy, anonymous()] { try_other_writes(outsider, "ann") }
    expect (cy.post_call(reserving(shop.edition_id)).status() == 200) == (copies == 2)
  })
}

// two_worlds can't make up arguments for these, so a scene sends them with a guess at its secret.
fn try_other_writes(outsider: TestClient, guess: Str) {
  adding = outsider.post_call(Server.pieces.add(Details { ..ode, title: guess, composer: guess }))
  loading = outsider.post_call(Server.sample.load())
  me = outsider.send(Server.account.me())
  refusal = if me is none { 401 } else { 403 }
  expect adding.status() == refusal and loading.status() == refusal

  // The link is for a second account, since using it would sign them out of their first.
  code = invitation(signed_in("admin"), "second-{me?.name else "visitor"}", :customer)
  expect outsider.send(Server.reset.set_password(guess, "a-password")) fails _
  outsider.send(Server.reset.set_password(code, "a-password"))
}

// List what a lower role may use after `except`, so that a route that's added later is refused too.
const only_for_admins = """
  /_calls/people/* except /_calls/people/list /_calls/people/invite /_calls/people/withdraw
  /_calls/people/set_disabled
  """

// This is called for each of two users, on one server. If the test can't make an export work, it
// prints a line to add here, and a release waits for that.
fn set_up_users(name: Str) -> Customer {
  (user, signed_out, admin) = (joined(name), joined("old-{name}"), signed_in("admin"))
  expect signed_out.post("/_calls/sign_out", "").status() == 204
  ((clerk, _), (leaver, leaver_id)) =
    (invited("clerk-{name}", :seller), invited("left-{name}", :seller))
  _ = user.send(reserving(shop_with(2).edition_id))
  Customer {
    people: [user],
    staff: [copy admin, copy clerk],  // They may see every user's data.
    staff_only: [
      "/_calls/counter/*", "/_calls/people/*", "/_calls/pieces/*", "/_calls/sample/*",
      "/_calls/stock/*", "/_calls/themes/*",
    ],
    refused: [(signed_out, "/_calls/account/my_name"), (clerk, only_for_admins)],
    leavers: [(leaver, admin.new_call(Server.people.set_disabled(leaver_id, true)))],
  }
}
