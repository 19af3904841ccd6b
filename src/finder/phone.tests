// The finder on a phone, in Chromium. These tests click the buttons, since Chromium keeps a tapped
// one pressed down for some real time.
import test_tabs { BrowserTab, css, open_blank_tab, wait }
import server/scenarios
import ../helpers/screens { buttons, is_in_view }
import ../helpers/shops { sample_shop, shop_with_chorus }
import ../main { play }

fn open_on_a_phone() -> BrowserTab {
  tab = open_blank_tab()
  tab.add_touch_screen()
  tab.resize(390, 664)
  tab.visit("/")
  tab
}

test "a phone shows the buttons and the best title together, and the buttons stay still"
    with scenarios, test_tabs {
  set_time_limit(120s)
  play(() => {
    _ = shop_with_chorus()
    tab = open_on_a_phone()
    at_first = buttons(tab)
    expect at_first.size == 3 and at_first.all(box => is_in_view(tab, box))
    for button in ["Same", "Up", "Up", "Same", "Down", "Down"] {
      tab.click(button)
      expect buttons(tab) == at_first
    }

    title = tab.bounding_box(css("h3", text: "Ode to Joy"))
    expect is_in_view(tab, title) and title.height < 35.0 and title.width > 280.0

    // These have a title of two lines, a label, no results, and the most presses.
    for presses in ["USDDDUUUDD", "DDDDSUUSDS", "SSSSSS", "U".repeat(60)] {
      tab.visit("/?tune={presses}")
      expect buttons(tab) == at_first and not tab.overflows_horizontally(css(".finder"))
      if tab.count(css("h3")) > 0 { expect is_in_view(tab, tab.bounding_boxes(css("h3"))[0]) }
    }
  })
}

test "on a phone, a press among the long shots leaves the buttons still" with scenarios, test_tabs {
  set_time_limit(120s)
  play(() => {
    (_, tab) = (sample_shop(), open_on_a_phone())
    at_first = buttons(tab)
    tab.visit("/?tune=DUDUDUDDDU&show=long_shots")
    expect buttons(tab) == at_first and not tab.overflows_horizontally(css(".finder"))
    tab.click("Up")
    expect buttons(tab) == at_first and not tab.overflows_horizontally(css(".finder"))
    expect is_in_view(tab, tab.bounding_box(css("h3", text: "Für Elise")))
  })
}

test "on a phone that has been scrolled, the buttons stay still as the results run out"
    with scenarios, test_tabs {
  set_time_limit(120s)
  play(() => {
    _ = shop_with_chorus()
    tab = open_on_a_phone()
    tab.scroll_by(css("h1"), 0.0, 220.0)
    wait(1s)
    at_first = buttons(tab)
    expect at_first[0].y < 100.0
    for _ in 0..11 {
      tab.click("Same")
      expect buttons(tab) == at_first
    }

    expect tab.is_visible("0 pieces could be it")
  })
}
