// A typed drill number takes effect at a press elsewhere, and mustn't move what was pressed out
// from under the pointer.
import page

pub var summary_height: F64? = none

// Another drill reorders these, so their click has to come first.
pub fn is_list_pressed() -> Bool { page.rect(".findings:active, .planning:active") is not none }

// A click comes in the same frame as the release, if it comes at all.
pub fn wait_for_click() {
  await Window.wait_for(["pointerup", "mouseup", "pointercancel"])
  _ = await Window.next_frame()
}

// The rest of the page stays where it is, so long as the findings keep their height.
pub action hold_during_press() {
  restart if running

  @summary_height = page.rect(".summary")?.height
  loop {
    _ = await Window.next_frame()
    if page.rect("main:active") is none { break }
  }

  @summary_height = none
}
