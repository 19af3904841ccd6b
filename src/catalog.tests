import test_tabs { open_tab }
import server/scenarios
import ./main { play }

test "a new shop's catalog says that it's empty" with scenarios, test_tabs {
  play(() => {
    expect open_tab("/pieces").is_visible("The shop hasn't entered any pieces yet.")
  })
}
