// The three buttons that a customer presses, and a drawing of the shape that they make.
import icons { Icon }
import widgets/shortcuts { KeyCaps }
import ../../share/contour { Step, max_presses, min_presses_from_middle }

pub type PadAction = press(Step) | undo | start_over

pub const commands = [
  shortcuts.Command { id: PadAction.press(:up), label: "Up", keys: "up" },
  shortcuts.Command { id: PadAction.press(:same), label: "Same", keys: "right" },
  shortcuts.Command { id: PadAction.press(:down), label: "Down", keys: "down" },
  shortcuts.Command { id: PadAction.undo, label: "Undo", keys: "backspace" },
]

pub view PressPad(presses: [Step], on.act: PadAction) {
  live is_full = presses.size >= max_presses

  <Shape presses={presses}/>
  <p class="prompt" role="status">
    if @is_full {
      "That's plenty to go on."
    } else if presses.is_empty() {
      "The dot is your first note. Where does the second go?"
    } else {
      "Where does note {presses.size + 2} go?"
    }
  </p>
  <div class="steps">
    for command in commands key command.label {
      :press(step) = command.id else continue
      <button
        class="primary"
        aria-label={command.label}
        disabled={@is_full}
        on.click={on.act(command.id)}
      >
        match step {
          :up => <Icon name={icons.arrow_up_right}/>
          :same => <Icon name={icons.arrow_right}/>
          :down => <Icon name={icons.arrow_down_right}/>
        }
        {command.label}
      </button>
    }
  </div>
  <div class="row">
    <button class="ghost small" disabled={presses.is_empty()} on.click={on.act(:undo)}>
      <Icon name={icons.delete}/>"Undo"
    </button>
    <button class="ghost small" disabled={presses.is_empty()} on.click={on.act(:start_over)}>
      "Start over"
    </button>
    <small class="muted end keys">
      "Keys"
      for command in commands[..3] key command.label { <KeyCaps keys={command.keys}/> }
    </small>
  </div>

  // This comes after the buttons, so that they stay still when it goes.
  if presses.size < min_presses_from_middle {
    <small class="muted middle-hint">"The middle of a tune needs at least ten presses."</small>
  }
}

// It's squeezed as it grows, so that it always fits.
view Shape(presses: [Step]) {
  live heights = heights_of(presses)
  live highest = @heights.max() else 0
  live lowest = @heights.min() else 0
  live gap = min(28, 320 / @heights.size)
  live rise = min(18.0, 96.0 / F64(max(1, @highest - @lowest)))
  live ys = @heights.map(height => 60.0 + (F64(@highest + @lowest) / 2.0 - F64(height)) * @rise)

  <svg
    class="shape"
    viewBox="0 0 350 120"
    preserveAspectRatio="xMinYMid"
    role="img"
    aria-label="Your tune: {presses.map(it => it.name).join(", ")}"
  >
    for i, y in @ys key i {
      x = 20 + i * @gap
      if i > 0 { <line x1={x - @gap} y1={@ys[i - 1]} x2={x} y2={y}/> }
      <circle cx={x} cy={y} r={min(6, @gap / 2)}/>
    }
  </svg>
}

// How many steps above the first note each note is.
fn heights_of(presses: [Step]) -> List<Int> {
  var heights: List<Int> = [0], height = 0
  for step in presses {
    height += match step {
      :up => 1
      :same => 0
      :down => -1
    }

    heights.push(height)
  }

  heights
}
