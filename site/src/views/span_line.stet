// A span's name, as a button that brings the sketch into view at that span's recorded peak.
import ../drill/departments { is_critical }
import ../rules/tower { Span, occupant, span_name }
import ../state/replay

pub fn show(span: Span) {
  replay.show_peak(span)
  Window.scroll_into_view("sketch")
}

// One line of a list of spans, with a figure or a time at its end.
pub view SpanLine(span: Span, children: view()) {
  <button class="plain span-line" on.click={show(span)}>
    <span><b>{span_name(span)}</b>" {occupant(span)} "<Critical span={span}/></span>
    <span class="ending">children()</span>
  </button>
}

// A span in a sentence.
pub view SpanLink(span: Span) {
  <button class="link" on.click={show(span)}><b>{span_name(span)}</b></button>
}

pub view Critical(span: Span) {
  if is_critical(span) { <span class="critical">"Critical"</span> }
}
