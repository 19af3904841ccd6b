// The first screen, where a customer presses out a tune. The presses are kept in the address, so a
// search lasts through signing in, and can be sent to a friend.
import router
import extra/data_table/pagination { Pagination }
import widgets/shortcuts
import ../../share/contour { max_presses, min_presses_from_middle }
import ../../src/finder { Group, Results }
import ./header_keys
import ./layout { Layout }
import ./match_card { MatchCard }
import ./player { PlayerPicker }
import ./press_pad { PadAction, PressPad }

view FinderScreen(
  edit tune: Text = "",
  edit page: Int = 1,
  edit show: Group = :likely,
) at "/" in Layout {
  live results = await Server.finder.search(@tune, @page, group: @show)
  live presses = contour.read(@tune)
  var listener = shortcuts.Listener()

  fn act(chosen: PadAction) {
    // After a link to this screen, `tune` keeps its old value until the server has answered.
    @tune = router.query("tune") else ""
    var steps = copy @presses
    match chosen {
      :press(step) => if steps.size < max_presses { steps.push(step) }
      :undo => _ = steps.pop()
      :start_over => steps.clear()
    }

    @tune = contour.write(steps)
    @page = 1
    @show = :likely
  }

  fn turn_to(group: Group, number: Int) {
    @show = group
    @page = number
    Window.focus("results-heading")
  }

  // The server sends another list or page if the one that's asked for isn't there. If the address
  // went on asking for it, the screen would jump to it when it came back.
  task correct_address {
    run while not has_page(@results, @show, @page)

    @show = @results.group
    @page = @results.page
  }

  task take_keys_from_header {
    run while header_keys.are_waiting

    for chosen in header_keys.take_all() { act(chosen) }
  }

  <title>"Name That Piece"</title>
  <div
    class="finder"
    on.keydown={if @listener.press(event, press_pad.commands) is some(chosen) { act(chosen) }}
  >
    <div class="stack asking">
      <hgroup>
        <h1>"How does it go?"</h1>
        <p>
          "Hum any part of the tune, and tell us where each note goes. Don't worry about a slip."
        </p>
      </hgroup>
      <div class="card stack pad"><PressPad presses={@presses} on.act={act(value)}/></div>

      // The selects need the arrow keys for themselves.
      <div class="picker" on.keydown={event.stop_propagation()}><PlayerPicker/></div>
    </div>
    <div class="stack results">
      <Matches results={@results} press_count={@presses.size}/>
      if @results.page_count > 1 {
        <Pagination
          page={@results.page}
          page_count={@results.page_count}
          on.change={turn_to(@results.group, value)}
        />
      }
      if @results.group is :long_shots {
        <button class="other-group" on.click={turn_to(:likely, 1)}>
          "Back to the best matches"
        </button>
      } else if @results.long_shot_count > 0 {
        <button class="other-group" on.click={turn_to(:long_shots, 1)}>
          "Not it? Show {@results.long_shot_count.with_noun("long shot", "long shots")}"
        </button>
      }
    </div>
  </div>
}

// While a page that was clicked is loading, `results` is still of the one before, so their
// differing doesn't mean that it's missing.
fn has_page(results: Results, group: Group, page: Int) -> Bool {
  if group != results.group { return group is :likely or results.long_shot_count > 0 }
  1 <= page <= results.page_count
}

view Matches(results: Results, press_count: Size) {
  <h2 id="results-heading" tabindex="-1" aria-live="polite">
    if results.group is :long_shots {
      {results.total.with_noun("long shot", "long shots")}
    } else if press_count > 0 {
      "{results.total.with_noun("piece", "pieces")} could be it"
    } else {
      "{results.total.with_noun("piece", "pieces")} to choose from"
    }
  </h2>
  for found in results.found key found.entry.id { <MatchCard found={found}/> }
  if results.total == 0 {
    <p class="empty">
      if press_count >= min_presses_from_middle {
        "Nothing on our shelves goes like that. Undo the presses that you're least sure of, or come in and hum it to us."
      } else if press_count > 0 {
        "Nothing on our shelves begins like that. If it's from the middle of a tune, keep going. Otherwise, undo the presses that you're least sure of."
      } else {
        "The shop hasn't entered any pieces yet."
      }
    </p>
  }
}
