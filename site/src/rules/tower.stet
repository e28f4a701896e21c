// The bank's head office, which has a basement, twenty floors and a roof.

pub const basement = 0
pub const roof = 21

// A slab that can carry a sensor. As in Japan, 1F is at the street.
pub type Floor = Int where basement <= it <= roof

// The story between two neighboring floors, which is known by the lower one.
pub type Span = Int where basement <= it < roof

// The height above the basement. The vault is 5 m tall, the banking hall 6 m, and the rest 4 m
// each.
pub fn elevation_mm(floor: Floor) -> Int {
  match floor {
    0 => 0
    1 => 5000
    else => 11_000 + (floor - 2) * 4000
  }
}

claim elevation_mm(basement) == 0 and every span: Span {
  elevation_mm(span + 1) - elevation_mm(span) == match span {
    0 => 5000
    1 => 6000
    else => 4000
  }
}

pub fn floor_name(floor: Floor) -> Text {
  if floor == basement { "B1" } else if floor == roof { "Roof" } else { "{floor}F" }
}

pub fn span_name(span: Span) -> Text { "{floor_name(span)}–{floor_name(span + 1)}" }

// The floor plan. A critical department has whichever two spans bear its name here.
pub table occupant(span: Span) -> Str {
  0       => "Vault"
  1       => "Banking hall"
  2..=3   => "Client rooms"
  4..=5   => "Data center"
  6..=7   => "Settlements"
  8..=9   => "Call center"
  10      => "Canteen"
  11..=12 => "Dealing room"
  13..=15 => "Lending"
  16..=17 => "Risk and audit"
  18..=19 => "Executive offices"
  else    => "Machine room"
}

// A team can't be sent to the wrong span because two have the same name.
expect Set.of(List.filled_by(roof, span => span_name(span))).size == roof
expect elevation_mm(roof) == 87_000
expect [span_name(0), span_name(7), span_name(20)] == ["B1–1F", "7F–8F", "20F–Roof"]
