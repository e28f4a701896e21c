// The cursors' handles, and what they measure.
import icons { Icon }
import page
import widgets/toasts
import ../rules/rhythm { is_far_from_rhythm }
import ../rules/tower { floor_name, span_name }
import ../rules/wording { shaking_text, time_text }
import ../rules/sampling { last_instant }
import ../state/commands { step_for }
import ../state/cursors { Cursor }
import ../state/drill
import ../state/replay

// An instant that's out of sight is put at the nearer edge.
fn percent_in_sight(instant: Int) -> F64 { replay.viewport.percent(instant).clamp(0.0, 100.0) }

pub view Cursors() {
  <div
    class="between"
    style.left="{percent_in_sight(cursors.from)}%"
    style.right="{100.0 - percent_in_sight(cursors.to)}%"
  ></div>
  for cursor in Cursor.all { <Handle cursor={cursor}/> }
}

// A cursor that's out of sight keeps its handle at the edge, from where it can be dragged back.
view Handle(cursor: Cursor) {
  // How far the pointer is from the cursor's line, while it holds the handle.
  var grip: F64? = none
  live instant = cursors.place(cursor)
  live is_first = if cursor == :a { @instant == cursors.from } else { @instant < cursors.to }

  fn drag(event: PointerEvent) {
    offset = @grip else return
    area = page.rect("#scrubber") else return
    cursors.move(
      cursor,
      replay.viewport.instant_at((event.client_x - offset - area.x) / area.width),
    )
  }

  fn step(event: KeyEvent) {
    cursors.move(cursor, @instant + (step_for(event) else return))
    replay.set_viewport(replay.viewport.revealing(cursors.place(cursor)))
    event.prevent_default()
  }

  <div
    class="cursor"
    class.first={@is_first}
    class.away={not replay.viewport.shows(@instant)}
    style.left="{percent_in_sight(@instant)}%"
  >
    <div
      class="handle"
      role="slider"
      tabindex="0"
      aria-label="Cursor {cursor.letter}"
      aria-valuemin="0"
      aria-valuemax={last_instant}
      aria-valuenow={@instant}
      aria-valuetext={time_text(@instant)}
      on.pointerdown={
        if event.button == 0 {
          @grip = if @is_first { event.x - event.width } else { event.x }
        }
      }
      on.pointermove={drag(event)}
      on.pointerup={@grip = none}
      on.pointercancel={@grip = none}
      on.keydown={step(event)}
    >
      {cursor.letter}
    </div>
  </div>
}

fn time_one_sway() {
  if not cursors.fit_to_one_sway() {
    toasts.show(
      "{span_name(replay.span)} has no whole sway on record near {time_text(replay.now)}. Choose another time or span."
    )
  } else if is_far_from_rhythm(cursors.to - cursors.from, drill.rhythm_change) {
    toasts.show(
      "This sway is far from the tower's own rhythm. Try one where it sways freely, after the strong shaking."
    )
  }
}

pub view Measurements() {
  live hardest = drill.network.hardest_shaken(cursors.from, cursors.to)
  live place = if @hardest.size == 1 {
    floor_name(@hardest[0].floor)
  } else {
    "{@hardest.size} floors"
  }

  <div class="measurements">
    <dl>
      <div><dt>"A to B"</dt><dd>{time_text(cursors.to - cursors.from)}</dd></div>
      <div>
        <dt>"Peak shaking between them"</dt>
        <dd>"{shaking_text(@hardest[0].peak_shaking(cursors.from, cursors.to))} ({@place})"</dd>
      </div>
    </dl>
    <button class="small" on.click={time_one_sway()}>
      <Icon name={icons.ruler}/>"Time one sway"
    </button>
  </div>
}
