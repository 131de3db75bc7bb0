// Orders from the touchline, whether they come from the user or from a coach that the program
// plays.
part of engine

// Who makes a side's changes. An assistant only makes substitutions.
pub type Bench = user | assistant | coach(coach.Temperament)

// The match never changes the user's tactic, nor his team unless he has asked the assistant to.
spec fn keeps_to_his_job(bench: Bench, before: Team, after: Team) -> Bool {
  match bench {
    :user => after.tactic == before.tactic and identical(after.sheet, before.sheet)
    :assistant | :coach(:stubborn) => after.tactic == before.tactic
    :coach(_) => true
  }
}

const ticks_between_reviews = 5 * ticks_per_minute

pub fn Match.set_tactic(edit self, side: Side, tactic: tactics.Tactic) {
  @teams[Int(side)].tactic = tactic
}

pub fn Match.set_bench(edit self, side: Side, bench: Bench) { @benches[Int(side)] = bench }

// Brings a substitute on at once, where the other player stood, or has two players change roles.
pub fn Match.put_player(edit self, side: Side, slot: Slot, player: PlayerId) {
  leaving = @team(side).id_at(slot)
  is_substitution = @team(side).sheet.is_on_bench(player)
  @teams[Int(side)].sheet.put(slot, player)
  if is_substitution { @report(side, :substitution(player, leaving)) }
}

// Every few minutes, each bench that the program runs takes stock.
fn Match.review(edit self) {
  claim @benches == old @benches
  claim every at in 0..2 {
    keeps_to_his_job(@benches[at], (old @teams)[at], @teams[at])
      and @teams[at].press == (old @teams)[at].press
  }

  if @tick % ticks_between_reviews != 0 or @is_over() { return }
  for side in Side.all {
    bench = @benches[Int(side)]
    if bench is :user { continue }

    lead = @goals(side) - @goals(side.other())
    if bench is :coach(temperament)
        and coach.reaction(temperament, @minute(), lead) is some(style)
        and style.tactic() != @team(side).tactic {
      @set_tactic(side, style.tactic())
      @report(side, :new_style(style))
    }

    if coach.substitution(@team(side), @minute()) is some((slot, player)) {
      @put_player(side, slot, player) catch _ { panic("a coach only picks from his bench") }
    }
  }
}
