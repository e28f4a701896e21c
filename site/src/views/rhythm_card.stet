// The tower's natural rhythm before the quake and after it.
import math { tau }
import ../rules/rhythm { Comparison, as_shown, noticeable_percent }
import ../state/drill

pub view RhythmCard() {
  <section class="panel rhythm">
    if drill.rhythm_change is some(found) {
      <header><h2>{headline(found)}</h2></header>
      <dl>
        <Period name="Before" seconds={found.before}/>
        <Period name="After" seconds={found.after}/>
      </dl>
      <p class="note">{meaning(found)}</p>
    } else {
      <header><h2>"Its rhythm couldn't be compared"</h2></header>
      <p class="note">"The start or the end of the record has no clear sway."</p>
    }
  </section>
}

view Period(name: Str, seconds: F64) {
  <div>
    <dt>{name}</dt>
    <dd class="wave">
      <svg viewBox="0 -12 240 24" preserveAspectRatio="none" aria-hidden="true">
        <path d={wave(seconds)}/>
      </svg>
    </dd>
    <dd class="period">"{as_shown(seconds)} s"</dd>
  </div>
}

// Twelve seconds of sway, which is long enough to see two periods fall out of step.
fn wave(period: F64) -> Text {
  points =
    List.filled_by(241, x => "{x},{(-10.0 * (tau * F64(x) / 20.0 / period).sin()).to_fixed(1)}")
  "M{points.join(" ")}"
}

fn headline(found: Comparison) -> Text {
  match found.change() {
    :slower => "Each sway now takes {found.percent_longer()}% longer"
    :quicker => "Each sway is now {-found.percent_longer()}% shorter"
    :none_seen => "No clear change in its rhythm"
  }
}

fn meaning(found: Comparison) -> Text {
  match found.change() {
    :slower => "That suggests it lost about {found.percent_softer()}% of its stiffness."
    :quicker => "A quake doesn't stiffen a tower, so check the sensors."
    :none_seen => "Under {noticeable_percent}% may be noise. One cracked story can hide in that."
  }
}
