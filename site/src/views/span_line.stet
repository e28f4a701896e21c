// One line of a list of spans, with a figure or a time at its end.
import ../rules/tower { Span, occupant, span_name }

pub view SpanLine(span: Span, children: view()) {
  <span class="span-line">
    <span><b>{span_name(span)}</b>" {occupant(span)} "</span>
    <span class="ending">children()</span>
  </span>
}
