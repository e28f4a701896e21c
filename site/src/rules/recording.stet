// One sensor's record, and how far it can be trusted.
import ./sampling { Instant, sample_count }
import ./signal
import ./tower { Floor }

pub type Recording {
  pub readonly floor: Floor,
  // The sensor saturates at this many milligal, in either direction.
  pub readonly range: Int,
  // The acceleration as it was recorded, in milligal.
  pub readonly shaking: List<Int>,
  // Where the floor was, in micrometers.
  pub readonly movement: List<Int>,
}
  claim @shaking.size == sample_count and @movement.size <= sample_count
  // The movement ends at the first saturated sample. Integrating past it can give too much as
  // easily as too little, and then a lean that was labeled as a lower bound wouldn't be one.
  claim every i in 0..@movement.size { @shaking[i].abs() < @range }
  claim if @movement.size < sample_count { @shaking[@movement.size].abs() >= @range }

pub fn Recording.new(floor: Floor, range: Int, take shaking: List<Int>) -> Recording {
  require shaking.size == sample_count
  claim result.floor == floor and result.range == range and result.shaking == shaking

  trusted_count = shaking.find_where(sample => sample.abs() >= range) else sample_count
  centimeters = signal.steady_movement(in_gal(shaking[..trusted_count]))
  movement = centimeters.map(place => (place * 10_000.0).round().to_int_clamped())
  Recording { floor, range, shaking, movement }
}

pub fn in_gal(milligal: [Int]) -> List<F64> { milligal.map(sample => F64(sample) / 1000.0) }

pub fn in_centimeters(micrometers: Int) -> F64 { F64(micrometers) / 10_000.0 }

pub fn Recording.is_saturated(self) -> Bool {
  claim result == any i in 0..sample_count { @shaking[i].abs() >= @range }

  @movement.size < sample_count
}

pub fn Recording.saturated_instants(self) -> List<Int> {
  List.filled_by(sample_count, i => i).filter(i => @shaking[i].abs() >= @range)
}

pub data PeakShaking { milligal: Int, at: Instant, is_lower_bound: Bool }

// The hardest shaking from one instant to another, including both.
pub fn Recording.peak_shaking(self, from: Instant, to: Instant) -> PeakShaking {
  require from <= to
  claim from <= result.at <= to and result.milligal == @shaking[result.at].abs()
  claim every i in from..=to { @shaking[i].abs() <= result.milligal }
  claim result.is_lower_bound == any i in from..=to { @shaking[i].abs() >= @range }

  var at: Instant = from
  for i in from..=to {
    if @shaking[i].abs() > @shaking[at].abs() { at = i }
  }

  milligal = @shaking[at].abs()
  PeakShaking { milligal, at, is_lower_bound: milligal >= @range }
}
