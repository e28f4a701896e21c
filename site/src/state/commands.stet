// What the keys do: the page's shortcuts, and the steps along the time axis.
import widgets/shortcuts { Command }
import ../rules/sampling { last_instant, per_second }
import ../rules/viewport { Viewport }
import ./cursors
import ./replay

pub type Action = play | place_a | place_b | zoom_in | zoom_out | show_all

pub const all: List<Command<Action>> = [
  Command { id: Action.play, label: "Play or pause", keys: "p" },
  Command { id: Action.place_a, label: "Put cursor A at the playhead", keys: "a" },
  Command { id: Action.place_b, label: "Put cursor B at the playhead", keys: "b" },
  Command { id: Action.zoom_in, label: "Zoom in", keys: "i" },
  Command { id: Action.zoom_out, label: "Zoom out", keys: "o" },
  Command { id: Action.show_all, label: "Show the whole record", keys: "w" },
]

var listener = shortcuts.Listener()

pub fn press(key: KeyEvent) {
  chosen = @listener.press(key, all) else return
  match chosen {
    // A held key repeats, which suits the others but would flicker between play and pause.
    :play => if not key.repeat { replay.toggle_playing() }
    :place_a => cursors.move(:a, replay.now)
    :place_b => cursors.move(:b, replay.now)
    :zoom_in => replay.zoom(2.0)
    :zoom_out => replay.zoom(0.5)
    :show_all => replay.set_viewport(Viewport.whole())
  }
}

// How many samples a key moves the playhead or a cursor by.
pub fn step_for(event: KeyEvent) -> Int? {
  if event.alt or event.ctrl or event.meta { return none }
  size = if event.shift { per_second } else { 1 }
  match event.key {
    "ArrowLeft" | "ArrowDown" => -size
    "ArrowRight" | "ArrowUp" => size
    "Home" => -last_instant
    "End" => last_instant
    else => none
  }
}
