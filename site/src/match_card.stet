// One piece that a search found, with where the presses differed from it.
import ../../src/finder { Found }
import ../../src/slips { Mark }
import ./offers { PlayableOffers }
import ./player
import ./sound { ListenButton }
import ./staff { Ink, Staff }

pub view MatchCard(found: Found) {
  live entry = found.entry
  live playing = sound.playback(@entry.themes[0].notes)
  live report = report_on(found.marks, @entry.themes[0].notes.size)

  <article class="card stack match">
    <div class="row">
      if not found.marks.is_empty() { <span class="rank">"{found.rank}"</span> }
      <hgroup>
        <h3><a href="/pieces/{@entry.id}">{@entry.title}</a></h3>
        <p>{@entry.composer}</p>
      </hgroup>
      if not found.marks.is_empty() {
        match found.verdict {
          :exact => <span class="badge success verdict">"Exact match"</span>
          :matches_first(count) => <span class="badge verdict">"First {count} presses match"</span>
          :slipped(count) => <span class="badge warning verdict">
            {count.with_noun("slip", "slips")}
          </span>
        }
      }
      <ListenButton playing={@playing} title={@entry.title}/>
    </div>
    <Staff tune={@entry.themes[0].notes} inks={@report.inks} sounding={@playing.sounding}/>
    if not @report.slips.is_empty() { <p class="slips">{@report.slips.join(" ")}</p> }
    if player.current.instrument is not none or player.current.level is not none {
      <PlayableOffers offers={@entry.offers}/>
    }
    if not @entry.offers.is_empty() {
      <a class="more" href="/pieces/{@entry.id}">
        if @entry.offers.size == 1 {
          "See its edition"
        } else {
          "See all {@entry.offers.size} editions"
        }
      </a>
    }
  </article>
}

// `inks` has a color for each note, and `slips` a sentence for each slip.
data Report { inks: List<Ink> = [], slips: List<Text> = [] }

fn report_on(marks: [Mark], note_count: Int) -> Report {
  if marks.is_empty() { return Report {} }
  var report = Report { inks: [:matched] }
  for mark in marks {
    note = report.inks.size + 1
    match mark {
      :right => {}
      :wrong => report.slips.push("Note {note} doesn't go the way you pressed.")
      :missing => report.slips.push("You may have left out note {note}.")
      :extra => report.slips.push("You may have pressed once too often before note {note}.")
    }

    if mark is not :extra {
      report.inks.push(if mark is :right { :matched } else { :slipped })
    }
  }

  report.inks.grow_by(note_count - report.inks.size, :unreached)
  report
}
