// Simulates the tower as a stack of equal masses, joined by springs that soften as they crack.
// Lengths are in centimeters, and forces are per unit of a floor's mass.
import random
import ../rules/sampling { step_seconds }
import ../rules/tower { Span, elevation_mm, roof }

// The stiffest vibration needs shorter steps than the sensors take.
const steps_per_sample = 4
const cracking_lean = 1.0 / 300.0
const story_damping = 0.004
const floor_damping = 0.12

// What really happened. The analysis never sees this, but only what the sensors make of it.
pub data Response {
  // Each floor's acceleration in gal, at each instant.
  shaking: List<List<F64>>,
  // The furthest that each span leaned.
  peak_leans: List<F64>,
} where peak_leans.size == roof

// A span and the floor on top of it, whose place and speed are relative to the ground.
data Story {
  height: F64,
  stiffness: F64,
  peak_lean: F64 = 0.0,
  place: F64 = 0.0,
  speed: F64 = 0.0,
  shaking: F64 = 0.0,
}

// The weak span is one from 2F–3F, just above the banking hall, up to 16F–17F. The top four never
// are. Changing either end would give the drill numbers other records.
const lowest_weak_span = 2
const highest_weak_span = 16

// Each drill hides one weak span, which goes by its number alone.
pub fn weak_span(number: Int) -> Span {
  var choices = random.new(number)
  lowest_weak_span + choices.below(highest_weak_span - lowest_weak_span + 1)
}

fn Story.new(span: Span, is_weak: Bool) -> Story {
  sound_stiffness = if span == 0 { 6000.0 } else { 2000.0 - 62.0 * F64(span) }
  Story {
    height: F64(elevation_mm(span + 1) - elevation_mm(span)) / 10.0,
    stiffness: if is_weak { 0.78 * sound_stiffness } else { sound_stiffness },
  }
}

// The force with which a story resists being bent. Cracks cost it up to 45% of its stiffness, for
// good.
fn Story.resist(edit self, shift: F64, shift_speed: F64) -> F64 {
  @peak_lean = max(@peak_lean, shift.abs() / @height)
  soundness = 0.55 + 0.45 * cracking_lean / max(@peak_lean, cracking_lean)
  @stiffness * (soundness * shift + story_damping * shift_speed)
}

fn advance(edit stories: List<Story>, ground: F64) {
  var force_above = 0.0
  for i in reverse 0..stories.size {
    (place_below, speed_below) = if i == 0 {
      (0.0, 0.0)
    } else {
      (stories[i - 1].place, stories[i - 1].speed)
    }

    edit story = stories[i]
    force = story.resist(story.place - place_below, story.speed - speed_below)
    story.shaking = force_above - force - floor_damping * story.speed
    force_above = force
  }

  step = step_seconds / F64(steps_per_sample)
  for edit story in stories {
    story.speed += (story.shaking - ground) * step
    story.place += story.speed * step
  }
}

// Returns each floor's mean acceleration. Taking just one step's would turn quick vibrations into
// false slow ones, which integration would then magnify.
fn advance_sample(edit stories: List<Story>, ground_before: F64, ground_after: F64) -> List<F64> {
  var totals = List.filled(roof + 1, 0.0)
  for step in 1..=steps_per_sample {
    ground = ground_before + (ground_after - ground_before) * F64(step) / F64(steps_per_sample)
    advance(edit stories, ground)
    totals[0] += ground
    for span, story in stories { totals[span + 1] += story.shaking }
  }

  totals.map(total => total / F64(steps_per_sample))
}

pub fn respond(ground: [F64], number: Int) -> Response {
  weak = weak_span(number)
  var stories = List.filled_by(roof, span => Story(span, span == weak))
  var shaking = List.filled(roof + 1, List<F64>())
  var previous = 0.0
  for sample in ground {
    for floor, gal in advance_sample(edit stories, previous, sample) { shaking[floor].push(gal) }
    previous = sample
  }

  Response { shaking, peak_leans: stories.map(story => story.peak_lean) }
}
