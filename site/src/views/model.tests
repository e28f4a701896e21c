// What the page should show, worked out slowly from the sensors' records. It calls none of the
// rules that it's there to check, and spells out the labels for itself.
import ../drill/quake { Quake, ground_shaking }
import ../drill/sensors
import ../drill/structure { respond }
import ../rules/recording { Recording }
import ../rules/tower { Floor, occupant }

// All that a planner has chosen. It begins as the page does.
pub data Choices {
  quake: Quake = :beneath,
  number: Int = 4,
  limit: Int = 200,
  floors: List<Floor> = [1, 2, 6, 11, 12, 15, 19],
  range_gal: Int = 500,
}

pub data Row {
  span: Int,
  lower: Int,
  upper: Int,
  height: Int,
  // How far the upper sensor was to the side of the lower, at each instant until either saturated.
  shifts: List<Int>,
  peak: Int,
  at: Int,
  true_lean: F64,
}

// The rows are in the ranking's order.
pub data Model { limit: Int, recordings: List<Recording>, rows: List<Row> }

pub fn Model.new(choices: Choices) -> Model {
  truth = respond(ground_shaking(choices.quake, choices.number), choices.number)
  recordings = sensors.record(truth, choices.floors, choices.range_gal, choices.number).recordings
  var rows = List.filled_by(21, span => row_for(span, recordings, truth.peak_leans[span]))
  rows.sort_by(row => (row.one_in(), row.span))
  Model { limit: choices.limit, recordings, rows }
}

fn row_for(span: Int, recordings: [Recording], true_lean: F64) -> Row {
  lower = recordings.last_where(recording => recording.floor <= span) else panic("no basement")
  upper = recordings.first_where(recording => recording.floor > span) else panic("no roof")
  var height = 0
  for story in lower.floor..upper.floor { height += story_height(story) }

  var shifts = List<Int>(), peak = 0, at = 0
  for instant in 0..6000 {
    if is_clipped(lower, instant) or is_clipped(upper, instant) { break }
    shift = upper.movement[instant] - lower.movement[instant]
    shifts.push(shift)
    if shift.abs() > peak { (peak, at) = (shift.abs(), instant) }
  }

  Row { span, lower: lower.floor, upper: upper.floor, height, shifts, peak, at, true_lean }
}

fn story_height(story: Int) -> Int {
  if story == 0 { 5_000_000 } else if story == 1 { 6_000_000 } else { 4_000_000 }
}

fn is_clipped(recording: Recording, instant: Int) -> Bool {
  recording.shaking[instant].abs() >= recording.range
}

pub fn Model.row(self, span: Int) -> Row {
  @rows.first_where(row => row.span == span) else panic("every span has a row")
}

pub fn floor_label(floor: Int) -> Text {
  match floor {
    0 => "B1"
    21 => "Roof"
    else => "{floor}F"
  }
}

pub fn span_label(span: Int) -> Text { "{floor_label(span)}–{floor_label(span + 1)}" }

pub fn time_label(instant: Int) -> Text { "{instant / 50}.{(instant % 50 * 2).zero_pad(2)} s" }

pub fn Row.name(self) -> Text { span_label(@span) }

pub fn Row.one_in(self) -> Int { @height / @peak }

pub fn Row.ratio(self) -> F64 { F64(@peak) / F64(@height) }

pub fn Row.is_estimate(self) -> Bool { @lower != @span or @upper != @span + 1 }

pub fn Row.is_lower_bound(self) -> Bool { @shifts.size < 6000 }

pub fn Row.figure(self) -> Text {
  "{if @is_lower_bound() { "≥ " } else { "" }}1/{@one_in()}{if @is_estimate() { " est." } else { "" }}"
}

pub fn Row.true_figure(self) -> Text { "1/{(1.0 / @true_lean).floor().to_int_clamped()}" }

pub fn Row.basis(self) -> Str {
  if @is_estimate() and @is_lower_bound() { return "Estimate, lower bound on the average" }
  if @is_estimate() { "Estimate" } else if @is_lower_bound() { "Lower bound" } else { "Measured" }
}

pub table Verdict | label: Str {
  over            | "Over the limit"
  not_ruled_out   | "Can't be ruled out"
  not_seen_over   | "Not seen over"
}

pub fn Model.verdict(self, row: Row) -> Verdict {
  if row.peak * @limit > row.height { return :over }
  if row.is_lower_bound() { return :not_ruled_out }

  // The most that the sensors can really have shifted, if all of it was in this story.
  most = F64(row.peak + 330) / 0.92
  if most > F64(story_height(row.span)) / F64(@limit) { :not_ruled_out } else { :not_seen_over }
}

pub fn Model.rows_that_are(self, verdict: Verdict) -> List<Row> {
  @rows.filter(row => @verdict(row) == verdict)
}

pub fn Model.headline(self) -> Text {
  (over, in_doubt) = (@rows_that_are(:over), @rows_that_are(:not_ruled_out))
  match (over.size, over.count(row => row.is_estimate()), in_doubt.size) {
    (0, _, 0) => "No span was seen to lean past 1/{@limit}"
    (0, _, more) => "{spans(more)} may have leaned past 1/{@limit}"
    (count, 0, 0) => "{spans(count)} read over 1/{@limit}"
    (count, 0, more) => "{spans(count)} read over 1/{@limit}, and {more} more can't be ruled out"
    (count, estimated, 0) => "{spans(count)} read over 1/{@limit} ({estimated} estimated)"
    (count, estimated, more) => "{spans(count)} read over 1/{@limit} ({estimated} estimated), and {more} more can't be ruled out"
  }
}

fn spans(count: Int) -> Text {
  if count == 1 { "1 span" } else { "{count} spans" }
}

pub data Peak { floor: Int, milligal: Int, figure: Text }

// A sensor's hardest shaking from one instant to another. In a quake that's always over 10 gal, so
// it's shown as a whole number.
pub fn Peak.new(recording: Recording, from: Int, to: Int) -> Peak {
  var milligal = 0, bound = ""
  for instant in from..=to {
    milligal = max(milligal, recording.shaking[instant].abs())
    if is_clipped(recording, instant) { bound = "≥ " }
  }

  Peak { floor: recording.floor, milligal, figure: "{bound}{(milligal + 500) / 1000} gal" }
}

const reports = [
  "No damage seen, but finishes can hide it",
  "Light: hairline cracks",
  "Moderate: walls cracked",
  "Heavy: doors jammed",
  "Severe: frame damaged",
]

// How many rows of the ticket's table a lean of 1/N is over.
fn gravity(one_in: F64) -> Int { [100.0, 150.0, 200.0, 300.0].count(row => one_in < row) }

pub fn Row.report(self) -> Str { reports[gravity(1.0 / @true_lean)] }

pub fn Row.is_worse_than_it_read(self) -> Bool {
  gravity(1.0 / @true_lean) > gravity(F64(@one_in()))
}

pub fn Row.is_critical(self) -> Bool { [4, 5, 6, 7, 11, 12].has(@span) }

pub fn Row.tag(self) -> Str {
  if @is_critical() { " Critical" } else { "" }
}

// How a list of spans begins this one's line.
pub fn Row.title(self) -> Text { "{@name()} {occupant(@span)}{@tag()}" }

// A department's line, given its two spans and all the spans that have a report.
pub fn Model.department_line(self, title: Str, spans: [Int], visited: [Row]) -> Text {
  // The ranking has the further one first.
  rows = @rows.filter(row => spans.has(row.span))
  bound = if rows.any(row => row.is_lower_bound()) { "≥ " } else { "" }
  estimate = if rows.any(row => row.is_estimate()) { " est." } else { "" }
  verdict = Verdict.all.first_where(it => rows.any(row => @verdict(row) == it)) else panic("none")
  reported = visited.filter(row => spans.has(row.span))
  visits = match reported.max_by(row => row.true_lean) {
    none => "Not visited"
    some(worst) => "{reported.size} of 2 visited. {worst.report()}"
  }

  "{title} {bound}1/{rows[0].one_in()}{estimate} {verdict.label} {visits}"
}
