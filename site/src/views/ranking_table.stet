import fields
import icons { Icon }
import extra/data_table { column }
import ../rules/lean { Reading }
import ../rules/ranking { Standing, place_of, standing }
import ../rules/tower { Span, floor_name, occupant, span_name }
import ../rules/wording { basis_text, lean_text, time_text }
import ../state/drill
import ../state/teams
import ./span_buttons { Critical, SpanLink }

data Line {
  span: Span,
  place: Int,
  occupant: Text,
  lean: Text,
  time: Text,
  basis: Text,
  sensors: Text,
  standing: Standing,
}

Line is fields.Fields

fn line_for(reading: Reading) -> Line {
  span = reading.span
  Line {
    span,
    place: place_of(reading, drill.readings),
    occupant: occupant(span),
    lean: lean_text(reading),
    time: time_text(reading.at),
    basis: basis_text(reading.is_estimate, reading.is_lower_bound),
    sensors: "{floor_name(drill.network.below(span).floor)} and {floor_name(drill.network.above(span).floor)}",
    standing: standing(reading, drill.limit),
  }
}

pub view RankingTable() {
  live columns = [
    column("team", "Team", sortable: false, has_data: false),
    column("place", "Rank"),
    column("span", "Span"),
    column("occupant", "Used for", sortable: false),
    column("lean", "Peak lean", sortable: false),
    column("time", "At", sortable: false),
    column("basis", "Basis", sortable: false),
    column("sensors", "From sensors", sortable: false),
    column("standing", "Standing"),
  ]
  live lines = drill.readings.map(reading => line_for(reading))
  live table = data_table.table(@lines, line => "{line.span}", @columns, default_sort: "place")

  <section class="panel ranking">
    <header>
      <h2>"Where to look first"</h2>
      <p class="note">
        "A lean of 1/200 is 2 cm sideways in a 4 m story. A smaller second number is worse."
      </p>
    </header>
    <data_table.Table table={@table} label="Spans, ranked by lean" cards={false}>
      view cell(line, field) {
        match field {
          "team" => <TeamBox span={line.span}/>
          "span" => <LinkAndTag span={line.span}/>
          "lean" => <b>{line.lean}</b>
          "standing" => <StandingAndReport line={line}/>
          else => "{@table.cell_text(line, field)}"
        }
      }
    </data_table.Table>
  </section>
}

view LinkAndTag(span: Span) {
  <span class="span-name">
    <SpanLink span={span} is_in_sentence={false}/>
    <Critical span={span}/>
  </span>
}

// The report goes here since a phone has no room for another column.
view StandingAndReport(line: Line) {
  <span class="standing standing-{line.standing.name}">{line.standing.label}</span>
  if teams.plan.visit_to(line.span) is some(visit) {
    <p class="report damage-{visit.damage.name}">
      <Icon name={icons.hard_hat}/>{visit.damage.report}
    </p>
  }
}

view TeamBox(span: Span) {
  <input
    type="checkbox"
    aria-label="Send a team to {span_name(span)}"
    checked={teams.plan.ticked.has(span)}
    disabled={not teams.plan.can_toggle(span)}
    on.change={teams.toggle(span)}
  />
}
