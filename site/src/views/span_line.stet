// One line of a list of spans, with a figure or a time at its end.
import ../rules/tower { Span, is_critical, occupant, span_name }

pub view SpanLine(span: Span, children: view()) {
  <span class="span-line">
    <span><b>{span_name(span)}</b>" {occupant(span)} "<Critical span={span}/></span>
    <span class="ending">children()</span>
  </span>
}

pub view Critical(span: Span) {
  if is_critical(span) { <span class="critical">"Critical"</span> }
}
