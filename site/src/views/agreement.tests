// Every part of the page is read back and held to the model, whatever a planner has chosen.
import random
import test_tabs { BrowserTab, css, open_tab, wait }
import ../drill/quake { Quake }
import ../drill/structure { weak_span }
import ../rules/tower { Floor, Span, occupant }
import ./model { Choices, Model, Peak, Row, Verdict, floor_label, span_label, time_label }
import ./steps { enter, enter_limit, number, path_points, texts }

with test_tabs

type SensorStep = toggle(Floor) | set_range(gal: Int) | every_floor | as_installed

type Step =
  | choose_quake(Quake)
  | choose_number(Int)
  | set_limit(Int)
  // A drawn limit seldom falls among the leans. This one is a span's own figure, or the next.
  | set_limit_at(Span, is_over: Bool)
  | change_sensors(SensorStep)
  | look_at(Span)
  // Clicks one span in each list beside the table.
  | look_from_lists(pick: Int)
  | toggle_team(Span)
  | send_teams
  | go_on

// A tab, and what should have come of the steps that were taken in it.
type Session {
  tab: BrowserTab,
  choices: Choices = Choices {},
  model: Model,
  span: Int = 0,
  now: Int = 0,
  teams: List<Int> = [],
  rounds: List<List<Int>> = [],
  is_revealed: Bool = false,
}

fn Session.new() -> Session {
  var session = Session { tab: open_tab("/"), model: Model(Choices {}) }
  session.start_drill()
  session
}

fn Session.start_drill(edit self) {
  @model = Model(@choices)
  (@span, @now) = (@model.rows[0].span, @model.rows[0].at)
  (@teams, @rounds) = ([], [])
  @is_revealed = false
}

fn Session.follow(edit self, step: Step) {
  match step {
    :choose_quake(quake) => {
      @tab.click(quake.title)
      if replace(edit @choices.quake, quake) != quake { @start_drill() }
    }
    :choose_number(chosen) => {
      enter(@tab, "Drill no.", "{chosen}")
      if replace(edit @choices.number, chosen) != chosen { @start_drill() }
    }
    :set_limit(limit) => @set_limit(limit)
    :set_limit_at(span, is_over) =>
      @set_limit(min(@model.row(span).one_in() + Int(is_over), 100_000))
    :change_sensors(change) => @change_sensors(change)
    :look_at(span) => {
      @tab.click(css(".ranking button", text: span_label(span)))
      (@span, @now) = (span, @model.row(span).at)
    }
    :look_from_lists(pick) => @look_from_lists(pick)
    :toggle_team(span) => @toggle_team(span)
    :send_teams => @send_teams()
    :go_on => @go_on()
  }
}

fn Session.set_limit(edit self, limit: Int) {
  enter_limit(@tab, "{limit}")
  @choices.limit = limit
  @model.limit = limit
}

fn Session.change_sensors(edit self, change: SensorStep) {
  @tab.click("Sensors")
  match change {
    :toggle(floor) => {
      @tab.click(css(".floors button", text: floor_label(floor)))
      if @choices.floors.has(floor) {
        @choices.floors.retain(other => other != floor)
      } else {
        @choices.floors.push(floor)
      }
    }
    :set_range(gal) => {
      @choices.range_gal = gal
      @tab.type("They saturate at", "±{gal} gal")
    }
    :every_floor => {
      @tab.click("Every floor")
      @choices.floors = List.filled_by(22, floor => floor)
    }
    :as_installed => {
      @tab.click("As installed")
      (@choices.floors, @choices.range_gal) = (Choices {}.floors, Choices {}.range_gal)
    }
  }

  @model = Model(@choices)
  estimated = @model.rows.count(row => row.is_estimate())
  saturated = @model.recordings.count(it => it.shaking.any(sample => sample.abs() >= it.range))
  expect texts(@tab, "dialog p[role=status]") == [
    "{(21 - estimated).with_noun("span", "spans")} measured, {estimated} estimated. {saturated.with_noun("sensor", "sensors")} saturated.",
  ]
  @tab.click("Done")
}

// The rows of the spans that some elements name, once for each time.
fn Session.rows_named_in(self, selector: Str) -> List<Row> {
  words = texts(@tab, selector).join(" ").replace(",", " ").replace(".", " ")
  words.words().list().filter_map(word => @model.rows.first_where(row => row.name() == word))
}

fn Session.look_from_lists(edit self, pick: Int) {
  for list in [
    ".still-to-visit", ".log", ".worst", ".weak", ".overlooked", ".never-visited", ".visited",
  ] {
    named = @rows_named_in(list)
    if named.is_empty() { continue }

    // A quick second press in the same place would be taken for a double click.
    wait(1s)
    row = named[pick % named.size]
    @tab.click(css("{list} b", text: row.name()))
    (@span, @now) = (row.span, row.at)
    expect texts(@tab, ".sketch h2, .lean-lane .name small")
      == ["The tower at {time_label(row.at)}", row.name()]
  }
}

fn Session.can_send(self) -> Bool { not @is_revealed and @rounds.size < 4 }

fn Session.minutes_to(self, span: Int) -> Int? {
  [30, 60, 90, 120][try @rounds.find_where(round => round.has(span))]
}

// In the log's order.
fn Session.visited(self) -> List<Row> {
  @rounds.flat_map(round => round.sorted()).map(span => @model.row(span))
}

fn Session.toggle_team(edit self, span: Int) {
  (box, is_there) = ("Send a team to {span_label(span)}", @teams.has(span))
  is_refused =
    not @can_send() or @minutes_to(span) is not none or (@teams.size == 3 and not is_there)
  expect @tab.is_disabled(box) == is_refused and @tab.is_checked(box) == is_there
  if is_refused { return }

  @tab.click(box)
  if is_there { @teams.retain(other => other != span) } else { @teams.push(span) }
}

fn Session.send_teams(edit self) {
  if @teams.is_empty() {
    expect not @can_send() or @tab.is_disabled("Send teams")
  } else {
    @tab.click("Send teams")
    @rounds.push(replace(edit @teams, []))
  }
}

fn Session.go_on(edit self) {
  if @is_revealed {
    @tab.click("Next drill")
    @choices.number = if @choices.number == 9999 { 1 } else { @choices.number + 1 }
    @start_drill()
  } else if @rounds.is_empty() {
    expect @tab.is_disabled("Show what really happened")
  } else {
    @tab.click("Show what really happened")
    @is_revealed = true
    @teams = []
  }
}

fn Session.check_departments(self) {
  expect texts(@tab, ".departments li") == [
    @model.department_line("Data center (4F–6F)", [4, 5], @visited()),
    @model.department_line("Settlements (6F–8F)", [6, 7], @visited()),
    @model.department_line("Dealing room (11F–13F)", [11, 12], @visited()),
  ]
}

fn Session.check_findings(self) {
  (over, in_doubt) = (@model.rows_that_are(:over), @model.rows_that_are(:not_ruled_out))
  expect texts(@tab, ".findings h2") == [@model.headline()]
  for verdict in [Verdict.over, :not_ruled_out] {
    expect texts(@tab, ".findings [aria-label=\"{verdict.label}\"] .span")
      == @model.rows_that_are(verdict).map(row => "{row.name()} {row.figure()}")
  }

  first = @model.rows[0]
  var furthest = "The furthest lean on record is {first.figure()}, at {first.name()}."
  if @model.rows.any(row => row.is_estimate()) {
    furthest += " An estimate is an average, so a single story may have leaned more."
  }

  expect texts(@tab, ".furthest") == if over.size + in_doubt.size == 0 { [furthest] } else { [] }
}

fn Session.check_table(self) {
  expect texts(@tab, ".ranking tbody tr") == @model.rows.map(row => {
    place = 1 + (@model.rows.find_where(other => other.one_in() == row.one_in()) else panic("lost"))
    sensors = "{floor_label(row.lower)} and {floor_label(row.upper)}"
    report = if @minutes_to(row.span) is none { "" } else { " {row.report()}" }
    "{place} {row.name()}{row.tag()} {occupant(row.span)} {row.figure()} {time_label(row.at)} {row.basis()} {sensors} {@model.verdict(row).label}{report}"
  })
}

fn Session.check_rounds(self) {
  expect texts(@tab, ".teams li:not(.waiting)").sorted()
    == @teams.map(span => "{span_label(span)} {occupant(span)}").sorted()
  expect @tab.count(css(".ranking input:checked")) == @teams.size
  expect @tab.count(css(".mark")) == @visited().size
  for row in @visited() {
    (word, rest) = row.report().cut(':')
    expect texts(@tab, ".mark[data-span='{row.span}']")
      == [if rest is none { "None seen" } else { word }]
  }

  expect texts(@tab, ".log li") == @visited().map(row => {
    minutes = @minutes_to(row.span) else panic("it was visited")
    worse = if row.is_worse_than_it_read() { " Worse than it read" } else { "" }
    "{row.title()} {minutes} min {row.report()}{worse}"
  })
}

fn Session.check_still_to_visit(self) {
  waiting = @model.rows
    .filter(row => @model.verdict(row) != :not_seen_over and @minutes_to(row.span) is none)
    .sorted_by(row => (not row.is_critical(), row.one_in(), row.span))
  expect texts(@tab, ".still-to-visit h2") == ["Still to visit ({waiting.size})"]
  expect texts(@tab, ".still-to-visit li") == waiting.map(row => "{row.title()} {row.figure()}")
  expect @tab.count(css(".still-to-visit p")) == Int(waiting.is_empty())

  // Going by the page alone, each listed span has a report or a place there, and not both.
  accounted_for = texts(@tab, ".log b, .still-to-visit b")
  for name in texts(@tab, ".findings .span b") {
    expect accounted_for.count(other => other == name) == 1
  }
}

fn Session.check_debrief(self) {
  if not @is_revealed {
    expect @tab.count(css(".decision h3:not(#orders), .worst, .weak, .overlooked, .leans")) == 0
    return
  }

  expect texts(@tab, ".visited li") == @visited().map(row => "{row.title()} {row.true_figure()}")

  worst = @model.rows.sorted_by(row => -row.true_lean)[..3]
  reached = worst.count(row => @minutes_to(row.span) is not none)
  expect texts(@tab, ".decision h3")[0] == "You reached {reached} of the 3 that leaned furthest"
  expect texts(@tab, ".worst b") == worst.map(row => row.name())
  expect texts(@tab, ".worst .badge") == worst.map(
    row => @minutes_to(row.span).map(minutes => "Reached at {minutes} min") else "Missed"
  )
  expect texts(@tab, ".worst small")
    == worst.map(row => "Really {row.true_figure()}, and read as {row.figure()}")

  really_over = @model.rows.filter(row => row.true_lean > 1.0 / F64(@model.limit))
  listed = texts(@tab, ".findings .span b")
  expect really_over.all(row => listed.has(row.name()))

  unvisited =
    really_over.filter(row => @minutes_to(row.span) is none).sorted_by(row => -row.true_lean)
  expect texts(@tab, ".never-visited li")
    == unvisited.map(row => "{row.title()} {row.true_figure()}")
  expect @tab.is_visible("Really over the limit, and never visited") == not unvisited.is_empty()
  expect texts(@tab, ".weak b") == [span_label(weak_span(@choices.number))]

  overlooked = really_over.filter(row => @model.verdict(row) != :over).map(row => row.name())
  note = "Really over 1/{@model.limit}, though the records didn't show it: {overlooked.join(", ")}."
  expect texts(@tab, ".overlooked") == if overlooked.is_empty() { [] } else { [note] }
}

fn Session.check_bars(self) {
  expect texts(@tab, ".peak") == @model.rows.map(row => row.figure())
  limit_length =
    number(@tab, ".profile .limit", "x1") - number(@tab, ".peak[data-span='0'] .bar", "x")
  for row in @model.rows {
    bar = ".peak.standing-{@model.verdict(row).name}[data-span='{row.span}']"
    expect texts(@tab, bar) == [row.figure()]
    expect @tab.count(css("{bar} .estimate")) == Int(row.is_estimate())
    expect @tab.count(css("{bar} .arrow")) == Int(row.is_lower_bound())
    limits = row.ratio() * F64(@model.limit)
    expect (number(@tab, "{bar} .bar", "width") / limit_length).is_near(limits, 1e-6 * limits)
  }
}

// A story is colored by its two floors at the playhead, and not by its peak.
fn Session.check_stories(self) {
  expect texts(@tab, ".sketch h2") == ["The tower at {time_label(@now)}"]
  for row in @model.rows {
    classes = @tab.attribute(css(".story[data-span='{row.span}']"), "class") else panic("no story")
    shift = row.shifts.get(@now)
    expect classes.contains("unknown") == (shift is none)
    expect classes.contains("over")
      == (shift is some(known) and known.abs() * @model.limit > row.height)
  }
}

fn Session.check_lean_trace(self) {
  row = @model.row(@span)
  expect texts(@tab, ".lean-lane .name small, .lean-lane .figure b, .lean-lane .limit-label")
    == [row.name(), row.figure(), "Limit 1/{@model.limit}"]
  expect @tab.count(css(".lean-lane .unknown")) == Int(row.is_lower_bound())

  // Whichever of the peak and the limit is further is drawn at 870, and up is negative.
  scale = 870.0 / max(row.ratio(), 1.0 / F64(@model.limit))
  limit_y = path_points(@tab, ".lean-lane .limit").map(point => F64(point.1))
  expect limit_y.size == 2 and limit_y[0] == -limit_y[1]
  expect limit_y[1].is_near(scale / F64(@model.limit), 1.0)

  // The 6,000 instants are drawn across 10,000 units.
  drawn = path_points(@tab, ".lean-lane .ink").map(((x, y)) => ((x * 6 + 5) / 10, F64(y)))
  expect drawn.any(((instant, _)) => instant == row.at)
  expect drawn[drawn.size - 1].0 >= row.shifts.size - 10
  for (instant, y) in drawn {
    expect y.is_near(-scale * F64(row.shifts[instant]) / F64(row.height), 1.0)
  }
}

// The cursors stay where they begin, at 20 s and 80 s.
fn Session.check_shaking(self) {
  peaks = @model.recordings.map(recording => Peak(recording, 1000, 4000))
  expect texts(@tab, ".sensor-lane .name") == peaks.reversed().map(peak => floor_label(peak.floor))
  expect texts(@tab, ".sensor-lane .figure") == peaks.reversed().map(peak => peak.figure)

  hardest = peaks.filter(peak => peaks.all(other => other.milligal <= peak.milligal))
  place = if hardest.size == 1 { floor_label(hardest[0].floor) } else { "{hardest.size} floors" }
  expect texts(@tab, ".measurements dd") == ["60.00 s", "{hardest[0].figure} ({place})"]
}

// A span's name is a button wherever it is, but for three places that Help doesn't promise.
fn Session.check_span_buttons(self) {
  expect @rows_named_in("main").map(row => row.span)
    == @rows_named_in("main button, .teams, .furthest, .lean-lane .name").map(row => row.span)
}

fn Session.check(self) {
  @check_departments()
  @check_findings()
  @check_table()
  @check_bars()
  @check_stories()
  @check_lean_trace()
  @check_shaking()
  @check_rounds()
  @check_still_to_visit()
  @check_debrief()
  @check_span_buttons()
}

// One of each step that can be taken in the middle of a drill, in any order.
fn drawn_changes(edit rng: random.Rng) -> List<Step> {
  var steps: List<Step> = [
    :change_sensors(:toggle(1 + rng.below(20))),
    :change_sensors(:set_range([250, 500, 1000, 2000][rng.below(4)])),
    :change_sensors(if rng.below(2) == 0 { :every_floor } else { :as_installed }),
    :set_limit([1, 50 + rng.below(300), 1 + rng.below(3000), 100_000][rng.below(4)]),
    :set_limit_at(rng.below(21), rng.below(2) == 0),
    :look_at(rng.below(21)),
    :toggle_team(rng.below(21)),
  ]

  rng.shuffle(edit steps)
  steps
}

// A step takes a third of a second, which is too slow for the 200 runs of a test with parameters.
test "the page agrees with the records at each step, before the rounds, after them, and with the answer" {
  set_time_limit(120s)
  seed = each(0..12)
  var rng = random.new(seed)
  var steps: List<Step> = [:choose_quake(Quake.all[seed % 3]), :choose_number(1 + rng.below(9999))]
  steps += drawn_changes(edit rng)
  for round in 0..=seed % 5 {
    for _ in 0..1 + (seed + round) % 4 { steps.push(:toggle_team(rng.below(21))) }
    steps.push(:send_teams)
  }

  steps += drawn_changes(edit rng)
  steps += [:look_from_lists(seed), :go_on]
  steps += drawn_changes(edit rng)
  steps += [:look_from_lists(seed), :go_on]

  var session = Session()
  for step in steps {
    session.follow(step)
    session.check()
  }
}
