// A typed drill number takes effect at a press elsewhere. The new findings would then push what
// was pressed out from under the pointer, so they keep their height until it's let go.
import page

pub var summary_height: F64? = none

pub action hold_during_press() {
  restart if running

  @summary_height = page.rect(".summary")?.height
  loop {
    _ = await Window.next_frame()
    if page.rect("main:active") is none { break }
  }

  @summary_height = none
}
