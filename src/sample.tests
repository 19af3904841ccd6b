import test_tabs { css, open_tab, wait }
import server/scenarios
import ./helpers/accounts { sign_in_by_form, signed_in }
import ./helpers/screens { cards }
import ./helpers/shops { entry, id_of_piece }
import ./main { play }

test "a seller can load the samples, but only into an empty catalog" with scenarios, test_tabs {
  play(() => {
    seller = signed_in("admin")
    tab = seller.open_tab("/pieces")
    tab.click("Load sample pieces")
    expect tab.count(css("a.row-link")) == 18 and not tab.is_visible("Load sample pieces")
    expect seller.send(Server.sample.load()) fails e
      and e.message == "The samples can only go in an empty catalog."
  })
}

test "the example in README.md runs as it's shown" with scenarios, test_tabs {
  set_time_limit(120s)
  play(() => {
    tab = open_tab("/")
    tab.click("Sign in or join")
    sign_in_by_form(tab, "admin", "a-password")
    for button in ["Catalog", "Load sample pieces"] { tab.click(button) }
    expect tab.count(css("a.row-link")) == 18

    for button in ["Find a tune", "Same", "Up", "Up", "Same", "Down", "Down"] { tab.click(button) }
    expect tab.is_visible("2 pieces could be it")
    expect cards(tab) == ["Ode to Joy: Exact match", "Twinkle, Twinkle, Little Star: 1 slip"]

    tab.type("I play", "violin")
    tab.type("My level", "easy")
    expect tab.texts(css(".match:first-of-type .suggested :is(.name, .price, .stock)"))
      == ["Open Strings", "$5.25", "2 available"]
    tab.click(css(".match:first-of-type .action button"))
    expect tab.is_visible("Reserved")

    tab.click(css("nav a[href='/counter']"))
    expect tab.texts(css("td .badge")) == ["To fetch"]
    for button in ["It's ready", "Collected"] {
      tab.click(css("td button", text: button))
      wait(1s)
    }

    for button in ["Mark collected", "Past"] { tab.click(button) }
    expect tab.texts(css("td .badge")) == ["Collected"]
    offers = entry(id_of_piece("Ode to Joy")).offers
    expect offers.first_where(it => it.description.name == "Open Strings")?.available == 1
  })
}
