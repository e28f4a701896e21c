// The two cursors that measure time and peak shaking. Either may be the earlier one.
import ../rules/crests { one_sway }
import ../rules/lean { history }
import ../rules/sampling { Instant, last_instant, per_second }
import ../rules/viewport { Viewport }
import ./drill
import ./replay

pub table Cursor | letter: Str {
  a              | "A"
  b              | "B"
}

const first_places: List<Instant> = [20 * per_second, 80 * per_second]

var places = first_places

pub live from = min(place(:a), place(:b))
pub live to = max(place(:a), place(:b))

task start_over {
  restart on drill.kind, drill.number

  @places = first_places
}

pub fn place(cursor: Cursor) -> Instant { @places[Int(cursor)] }

pub fn move(cursor: Cursor, instant: Int) { @places[Int(cursor)] = instant.clamp(0, last_instant) }

// Puts the cursors on two crests of the chosen span's lean. Returns false if it has no two near the
// playhead.
pub fn fit_to_one_sway() -> Bool {
  leans = history(drill.network, replay.span).map(lean => lean.ratio())
  (first, second) = one_sway(leans, replay.now) else return false
  move(:a, first)
  move(:b, second)
  replay.set_viewport(Viewport.around(first, second))
  true
}
