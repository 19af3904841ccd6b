import test_tabs { css }
import server/scenarios
import ./helpers/accounts { signed_in }
import ./main { play }

test "a seller can load the samples, but only into an empty catalog" with scenarios, test_tabs {
  play(() => {
    seller = signed_in("admin")
    tab = seller.open_tab("/pieces")
    tab.click("Load sample pieces")
    expect tab.count(css("a.row-link")) == 18 and not tab.is_visible("Load sample pieces")
    expect seller.send(Server.sample.load()) fails e
      and e.message == "The samples can only go in an empty catalog."
  })
}
