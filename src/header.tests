// The layout's header, in Chromium.
import test_tabs { BoundingBox, BrowserTab, css, open_tab }
import server/scenarios
import ./helpers/accounts { id_of, joined_as }
import ./helpers/screens { buttons, is_in_view }
import ./helpers/shops { sample_shop }
import ./main { play }
import ./people
import ./roles { Role }

// Opens the finder for someone who has reserved a copy, which a seller's badge then counts.
fn open_as(name: Str, role: Role) -> BrowserTab {
  (shop, user) = (sample_shop(), joined_as("margaret", name))
  _ = shop.reserve(user, "Open Strings")
  _ = shop.seller.send(Server.people.set_role(id_of(shop.seller, "margaret"), role))
  user.open_tab("/")
}

fn is_inside(inner: BoundingBox, outer: BoundingBox) -> Bool {
  inner.x >= outer.x - 0.5
    and inner.y >= outer.y - 0.5
    and inner.x + inner.width <= outer.x + outer.width + 0.5
    and inner.y + inner.height <= outer.y + outer.height + 0.5
}

// Says what's wrong with the shop's name, the links and the account's button at this width.
fn faults_at(tab: BrowserTab, width: Int, link_count: Int) -> List<Text> {
  tab.resize(width, 1024)
  (parts, links) = (".shell > header :is(a, button)", ".shell > header nav")
  (boxes, brand) = (tab.bounding_boxes(css(parts)), tab.bounding_box(css(".brand")))
  window = BoundingBox { x: 0.0, y: 0.0, width: F64(width), height: 1024.0 }
  (header, nav) = (tab.bounding_box(css(".shell > header")), tab.bounding_box(css(links)))
  checks = [
    ("a part is missing", boxes.size == link_count + 2),
    ("a part is off the screen", boxes.all(box => is_inside(box, window))),
    ("a part is outside its bar", boxes.all(box => is_inside(box, header) or is_inside(box, nav))),
    ("two parts overlap", boxes.all(box => boxes.count(other => box.overlaps(other)) == 1)),
    ("the shop's name has wrapped", brand.height < 45.0),
    ("a part is cut off", not tab.overflows_horizontally(css("{parts}, {links}"))),
    ("the page scrolls sideways", not tab.overflows_horizontally(css("html"))),
  ]

  checks.filter(((_, holds)) => not holds).map(((fault, _)) => "at {width}, {fault}")
}

test "a seller's header is whole on a phone, a tablet and a laptop" with scenarios, test_tabs {
  set_time_limit(120s)
  name = each("Margaret Richardson", "W".repeat(60))
  play(() => {
    tab = open_as(name, :seller)
    widths = [320, 390, 768, 820, 844, 1024, 1280]
    expect widths.flat_map(width => faults_at(tab, width, 4)) == []
  })
}

test "the header is whole for every role, from the narrowest screen up" with scenarios, test_tabs {
  set_time_limit(10m)
  role: Role? = each(none, :customer, :seller, :admin)
  play(() => {
    (tab, link_count) = match role {
      none => (open_tab("/"), 2)
      some(:customer) => (open_as("W".repeat(100), :customer), 3)
      some(staff) => (open_as("W".repeat(100), staff), 4)
    }

    // A layout changes at a whole number of rems, and has the least room just after that.
    for rems in 20..=80 {
      for width in [rems * 16, rems * 16 + 1] { expect faults_at(tab, width, link_count) == [] }
    }
  })
}

test "on a phone, a seller's bars leave room for the buttons and the best title"
    with scenarios, test_tabs {
  set_time_limit(120s)
  play(() => {
    tab = open_as("Margaret Richardson", :seller)
    tab.resize(390, 664)
    tab.visit("/?tune=SUUSDD")
    boxes = buttons(tab) + [tab.bounding_box(css("h3", text: "Ode to Joy"))]
    expect boxes.size == 4 and boxes.all(box => is_in_view(tab, box))
  })
}
