// What the customer plays. It's kept on the device, so that it lasts through signing in.
import storage
import ../../share/editions { Instrument, Level }
import ./suggesting { Player }

live saved = storage.slot("player", Player {}, area: :device)

pub live current = @saved.value

pub view PlayerPicker() {
  <div class="field-pair">
    <label>
      "I play"
      <select
        value={@current.instrument}
        on.change={@saved.set(Player { ..@current, instrument: value })}
      >
        <option value="">"Any instrument"</option>
        for instrument in Instrument.all {
          <option value={instrument.name}>{instrument.label}</option>
        }
      </select>
    </label>
    <label>
      "My level"
      <select value={@current.level} on.change={@saved.set(Player { ..@current, level: value })}>
        <option value="">"Any level"</option>
        for level in Level.all {
          <option value={level.name}>{level.label}</option>
        }
      </select>
    </label>
    <small class="muted">
      if @current is Player { instrument: some(_), level: some(level) } {
        "We'll show editions no harder than {level.label.lower_ascii()} ({level.grades})."
      } else {
        "Choose both, and we'll suggest an edition that you can play."
      }
    </small>
  </div>
}
