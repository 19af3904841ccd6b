import calls { Seen }
import test_tabs { css }
import server/scenarios { TestClient }
import ./helpers/accounts { signed_in }
import ./main { play }
import ./stock { Stocked }
import ./catalog
import ./reservations

// A shop that has loaded the samples. Its piece is Ode to Joy, whose editions go by their names.
pub data SampleShop { seller: TestClient, piece_id: Text }

pub fn sample_shop() -> SampleShop {
  seller = signed_in("admin")
  seller.send(Server.sample.load())
  SampleShop { seller, piece_id: seller.send(Server.catalog.list())[0].id }
}

pub fn SampleShop.stocked(self, name: Str) -> Stocked {
  rows = @seller.send(Server.stock.of_piece(@piece_id))
  rows.first_where(it => it.details.description.name == name) else panic("not stocked")
}

pub fn SampleShop.reserve(self, customer: TestClient, name: Str) -> Text {
  Stocked { id, details, .. } = @stocked(name)
  customer.send(Server.reservations.reserve(id, Seen.of(details.description)))
}

test "a seller can load the samples, but only into an empty catalog" with scenarios, test_tabs {
  play(() => {
    seller = signed_in("admin")
    tab = seller.open_tab("/pieces")
    tab.click("Load sample pieces")
    expect tab.count(css("a.row-link")) == 18 and not tab.is_visible("Load sample pieces")
    expect seller.send(Server.sample.load()) fails e
      and e.message == "The samples can only go in an empty catalog."
  })
}
