// The finder can't hear a key while the focus is in the layout's header, as it is after a click on
// one of the links there. So the header leaves the finder's keys here for it to take.
import router
import widgets/shortcuts
import ./press_pad { PadAction }

var listener = shortcuts.Listener()
var waiting: List<PadAction> = []

pub live are_waiting = not @waiting.is_empty()

pub fn hear(key: KeyEvent) {
  is_finder_showing = router.segments().is_empty() and router.shown_url() == router.url
  if is_finder_showing and @listener.press(key, press_pad.commands) is some(chosen) {
    @waiting.push(chosen)
  }
}

pub fn take_all() -> List<PadAction> { replace(edit @waiting, []) }
