// The tower's sensors. The basement and the roof always have one, so every span lies between two.
import ./recording { Recording }
import ./sampling { Instant }
import ./tower { Floor, Span, basement, roof }

pub type Network { pub readonly recordings: List<Recording> }
  claim runs_from_basement_to_roof(@recordings)

fn runs_from_basement_to_roof(recordings: [Recording]) -> Bool {
  recordings.size >= 2
    and recordings[0].floor == basement
    and recordings[recordings.size - 1].floor == roof
    and every upper in 0..recordings.size {
      every lower in 0..upper { recordings[lower].floor < recordings[upper].floor }
    }
}

pub fn Network.new(take recordings: List<Recording>) -> Network {
  require runs_from_basement_to_roof(recordings)

  Network { recordings }
}

pub fn Network.has_sensor(self, floor: Floor) -> Bool {
  @recordings.any(recording => recording.floor == floor)
}

pub fn Network.at_basement(self) -> read Recording {
  claim result.floor == basement

  @recordings[0]
}

pub fn Network.at_roof(self) -> read Recording {
  claim result.floor == roof

  @recordings[@recordings.size - 1]
}

// The position of the nearest recording at or below the span's floor. The next one is the nearest
// at or above its ceiling.
pub fn Network.position_below(self, span: Span) -> Size {
  claim result + 1 < @recordings.size
  claim @recordings[result].floor <= span < @recordings[result + 1].floor

  var position = 0
  while @recordings[position + 1].floor <= span { position += 1 }
  position
}

// The claims about leans are written in terms of these two, so each says which sensor it gives.
pub fn Network.below(self, span: Span) -> read Recording {
  claim @recordings.has(result) and result.floor <= span
  claim every other in @recordings { not (result.floor < other.floor <= span) }

  @recordings[@position_below(span)]
}

pub fn Network.above(self, span: Span) -> read Recording {
  claim @recordings.has(result) and span < result.floor
  claim every other in @recordings { not (span < other.floor < result.floor) }

  @recordings[@position_below(span) + 1]
}

// The recordings that share the highest peak, as all the saturated ones do.
pub fn Network.hardest_shaken(self, from: Instant, to: Instant) -> List<Recording> {
  require from <= to
  claim not result.is_empty()
  claim every recording in result { @recordings.has(recording) }
  claim every recording in @recordings {
    result.has(recording) == every other in @recordings {
      other.peak_shaking(from, to).milligal <= recording.peak_shaking(from, to).milligal
    }
  }

  highest = @recordings.map(recording => recording.peak_shaking(from, to).milligal).max()
  @recordings.filter(recording => recording.peak_shaking(from, to).milligal == highest)
}
