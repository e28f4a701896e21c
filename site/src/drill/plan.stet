// Where the inspection teams go, round by round, and what they report.
import ../rules/tower { Span }
import ./damage { Damage, damage_from }
import ./structure { Response }

pub const team_count = 3
pub const round_count = 4
pub const round_minutes = 30

// A team's report, which holds nothing more of the truth than the damage.
pub data Visit { key span: Span, minutes: Int, damage: Damage }

pub type Plan {
  pub readonly ticked: Set<Span> = Set(),
  pub readonly visits: List<Visit> = [],
  pub readonly rounds_sent: Int = 0,
  pub readonly is_revealed: Bool = false,
}
  claim @ticked.size <= team_count and 0 <= @rounds_sent <= round_count
  claim @visits.is_empty() == (@rounds_sent == 0)
  claim if @is_revealed { @rounds_sent > 0 }
  claim if @is_revealed or @rounds_sent == round_count { @ticked.is_empty() }
  claim every visit in @visits {
    not @ticked.has(visit.span) and round_minutes <= visit.minutes <= @rounds_sent * round_minutes
  }

  // No span is visited twice. The earliest report comes first, and then the lower span's.
  claim every later in 0..@visits.size {
    every earlier in 0..later {
      (first, second) = (@visits[earlier], @visits[later])
      first.span != second.span and (first.minutes, first.span) < (second.minutes, second.span)
    }
  }

pub fn Plan.new() -> Plan { Plan {} }

pub fn Plan.visit_to(self, span: Span) -> Visit? {
  claim (result is none) == every visit in @visits { visit.span != span }
  claim if result is some(found) { found.span == span and @visits.has(found) }

  @visits.first_where(visit => visit.span == span)
}

pub fn Plan.has_visited(self, span: Span) -> Bool { @visits.any(visit => visit.span == span) }

pub fn Plan.has_rounds_left(self) -> Bool { not @is_revealed and @rounds_sent < round_count }

// Whether another drill would throw away rounds whose answer hasn't been seen.
pub fn Plan.is_under_way(self) -> Bool {
  claim result == (not @visits.is_empty() and not @is_revealed)

  @rounds_sent > 0 and not @is_revealed
}

// When the next round would report.
pub fn Plan.next_minutes(self) -> Int { (@rounds_sent + 1) * round_minutes }

pub fn Plan.can_toggle(self, span: Span) -> Bool {
  @ticked.has(span) or (@has_rounds_left() and @ticked.size < team_count and not @has_visited(span))
}

// Takes a span's tick away, or else ticks it if a team can go there.
pub fn Plan.toggle(edit self, span: Span) {
  spec is_open = not old @is_revealed
    and old @rounds_sent < 4
    and every visit in old @visits { visit.span != span }
  claim @ticked.has(span) == (not (old @ticked).has(span) and old @ticked.size < 3 and is_open)
  claim every other: Span {
    other == span or @ticked.has(other) == (old @ticked).has(other)
  }

  claim identical(self, Plan { ..old self, ticked: @ticked })

  if not @can_toggle(span) { return }
  if @ticked.has(span) { @ticked.swap_remove(span) } else { @ticked.add(span) }
}

// Sends a team to each ticked span, if there are any.
pub fn Plan.send(edit self, truth: Response) {
  spec earlier = old @visits
  claim @ticked.is_empty() and @is_revealed == old @is_revealed
  claim @rounds_sent == old @rounds_sent + Int(not (old @ticked).is_empty())

  // The earlier reports stay as they were, and each ticked span adds one.
  claim @visits.size == earlier.size + old @ticked.size and @visits[..earlier.size] == earlier
  claim every span in old @ticked {
    any visit in @visits { visit.span == span }
  }

  claim every visit in @visits[earlier.size..] {
    (old @ticked).has(visit.span)
      and visit.minutes == 30 * @rounds_sent
      and visit.damage == damage_from(truth.peak_leans[visit.span])
  }

  if @ticked.is_empty() { return }
  minutes = @next_minutes()
  spans = @ticked.keys().sorted()
  @visits += spans.map(span => Visit { span, minutes, damage: damage_from(truth.peak_leans[span]) })
  @ticked = Set()
  @rounds_sent += 1
}

// The harm to avoid is a round that gives the answer away. Two towers with the same damage where
// the teams went leave the same plan, however else they differ.
pub proof fn a_round_tells_only_its_damage(plan: Plan, first: Response, second: Response) {
  require every span in plan.ticked {
    damage_from(first.peak_leans[span]) == damage_from(second.peak_leans[span])
  }

  claim identical(after_round(plan, first), after_round(plan, second))
}

spec fn after_round(plan: Plan, truth: Response) -> Plan {
  var sent = plan
  sent.send(truth)
  sent
}

// Ends the drill, if a round has been sent.
pub fn Plan.reveal_answer(edit self) {
  claim @is_revealed == (@rounds_sent > 0)
  claim @visits == old @visits and @rounds_sent == old @rounds_sent

  if @rounds_sent == 0 { return }
  @ticked = Set()
  @is_revealed = true
}
