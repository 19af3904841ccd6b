// One piece that a search found, with where the presses differed from it.
import ../../src/finder { Found }
import ../../src/slips { Mark }
import ./offers { PlayableOffers }
import ./player
import ./sound { ListenButton }
import ./staff { Ink, Staff }

pub view MatchCard(found: Found) {
  live entry = found.entry
  live theme = @entry.themes[found.theme]
  live playing = sound.playback(@theme.notes[found.start..])
  live report = report_on(found.marks, found.start, @theme.notes.size)

  // Another press may change what matched, and the notes that light up would then be the wrong
  // ones.
  task stop_when_the_match_moves {
    restart on @theme.notes, found.start

    if @playing.is_playing { @playing.toggle() }
  }

  <article class="card stack match">
    <div class="row">
      <div class="heading">
        if not found.marks.is_empty() { <span class="rank">"{found.rank}"</span> }
        <hgroup>
          <h3><a href="/pieces/{@entry.id}">{@entry.title}</a></h3>
          <p>{@entry.composer}</p>
        </hgroup>
      </div>
      <div class="row">
        if not found.marks.is_empty() {
          match found.verdict {
            :exact => <span class="badge success verdict">"Exact match"</span>
            :matches_first(count) => <span class="badge verdict">
              "First {count} presses match"
            </span>
            :slipped(count) => <span class="badge warning verdict">
              {count.with_noun("slip", "slips")}
            </span>
          }
        }
        <ListenButton playing={@playing} title={@entry.title}/>
      </div>
    </div>
    if found.start > 0 {
      <p class="theme-label">"{@theme.name}, from note {found.start + 1}"</p>
    } else if @entry.themes.size > 1 {
      <p class="theme-label">{@theme.name}</p>
    }
    <Staff
      tune={@theme.notes}
      inks={@report.inks}
      sounding={@playing.sounding.map(it => found.start + it)}
    />
    if not @report.slips.is_empty() { <p class="slips">{@report.slips.join(" ")}</p> }
    if player.current.instrument is not none or player.current.level is not none {
      <PlayableOffers offers={@entry.offers}/>
    }
    if not @entry.offers.is_empty() {
      <a class="more" href="/pieces/{@entry.id}">
        if @entry.offers.size == 1 {
          "See its edition"
        } else {
          "See all {@entry.offers.size} editions"
        }
      </a>
    }
  </article>
}

// `inks` has a color for each note, and `slips` a sentence for each slip.
data Report { inks: List<Ink> = [], slips: List<Text> = [] }

fn report_on(marks: [Mark], start: Size, note_count: Int) -> Report {
  if marks.is_empty() { return Report {} }
  var report = Report { inks: List.filled(start, Ink.unreached) + [Ink.matched] }
  for mark in marks {
    note = report.inks.size + 1
    match mark {
      :right => {}
      :wrong => report.slips.push("Note {note} doesn't go the way you pressed.")
      :missing => report.slips.push("You may have left out note {note}.")
      :extra => report.slips.push("You may have pressed once too often before note {note}.")
    }

    if mark is not :extra {
      report.inks.push(if mark is :right { :matched } else { :slipped })
    }
  }

  report.inks.grow_by(note_count - report.inks.size, :unreached)
  report
}
