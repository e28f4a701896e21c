// The buttons that name a span. Each moves the tower to that span's recorded peak, and they differ
// on purpose in whether they scroll the page.
import ../drill/departments { is_critical }
import ../rules/lean { Reading }
import ../rules/tower { Span, occupant, span_name }
import ../rules/wording { lean_text }
import ../state/replay

// A span in the lists under the headline. Those come just before the sketch, so the page stays
// where it is.
pub view SpanChip(reading: Reading) {
  <button class="plain span" on.click={replay.show_peak(reading.span)}>
    <b>{span_name(reading.span)}</b>" {lean_text(reading)}"
  </button>
}

// The other buttons are below the sketch, which is often out of sight from there.
fn show_peak_and_scroll(span: Span) {
  replay.show_peak(span)
  Window.scroll_into_view("sketch")
}

// One line of a list of spans, with a figure or a time at its end.
pub view SpanLine(span: Span, children: view()) {
  <button class="plain span-line" on.click={show_peak_and_scroll(span)}>
    <span><b>{span_name(span)}</b>" {occupant(span)} "<Critical span={span}/></span>
    <span class="ending">children()</span>
  </button>
}

// A span's name alone. In a sentence it's bold, and has the color and size of the words around it.
pub view SpanLink(span: Span, is_in_sentence: Bool = true) {
  <button class="link" class.in-sentence={is_in_sentence} on.click={show_peak_and_scroll(span)}>
    if is_in_sentence { <b>{span_name(span)}</b> } else { {span_name(span)} }
  </button>
}

pub view Critical(span: Span) {
  if is_critical(span) { <span class="critical">"Critical"</span> }
}
