// The user's standing orders at work: they switch his side between his own tactic and his plans.
part of engine

// `plan` is none for a switch back to the user's own tactic.
pub data Switch { tick: Tick, minute: u8, plan: Name? }

// How long a plan, or the user's own tactic, has been played in all, and how it was last played.
pub data Usage { plan: Name?, ticks: Tick, tactic: Tactic }

pub data Sideline {
  side: Side,
  book: Playbook,

  // The user's own tactic as he left it. While he's playing it, the team has the latest.
  set_aside: Tactic,
  switches: List<Switch> = [],

  // In the order that they were last played.
  usage: List<Usage>,
}

// The plan that's being played, if an order called for one.
pub fn Match.plan(self) -> Name? {
  sideline = try @sideline
  (try sideline.switches.last()).plan
}

pub fn Match.switches(self) -> [Switch] {
  if @sideline is some(sideline) { sideline.switches } else { [] }
}

// The orders are first followed when play goes on, so editing them in a pause makes no switch.
pub fn Match.set_playbook(edit self, side: Side, book: Playbook) {
  if edit @sideline is some(sideline) {
    sideline.book = book
  } else {
    // A match that an older release saved gets here after some of it has been played.
    own = @team(side).tactic
    usage: List<Usage> = [Usage { plan: none, ticks: @tick, tactic: own }]
    @sideline = Sideline { side, book, set_aside: own, usage }
  }
}

// Switches the user's side if something else has come to be called for.
fn Match.follow_orders(edit self) {
  side = @sideline?.side else return
  (playing, minute, lead) = (@plan(), @minute(), @lead(side))
  edit sideline = @sideline else return
  called = sideline.book.called_for(minute, lead)
  if called == playing { return }

  edit tactic = @teams[Int(side)].tactic
  if playing is none { sideline.set_aside = tactic }
  tactic = if called is some(name) {
    sideline.book.plan(name)?.tactic else panic("an order names a plan")
  } else {
    sideline.set_aside
  }

  sideline.switches.push(Switch { tick: @tick, minute, plan: called })
}

// A kick-off puts everybody in his zone, so any switch has to come first.
fn Match.start_play(edit self, kicking: Side) {
  @follow_orders()
  @kick_off(kicking)
}

// Puts the tick that's being played down to whatever is called for.
fn Match.count_usage(edit self) {
  plan = @plan()
  edit sideline = @sideline else return
  earlier = if sideline.usage.find_where(used => used.plan == plan) is some(at) {
    sideline.usage.remove(at).ticks
  } else {
    0
  }

  sideline.usage.push(Usage { plan, ticks: earlier + 1, tactic: @teams[Int(sideline.side)].tactic })
}

// What a studious coach makes of a side's match. For the user that's whatever was called for
// longest, or of two the later. For a rival it's the tactic that he ended with.
pub fn Match.main_tactic(self, side: Side) -> Tactic {
  if @sideline is some(sideline) and sideline.side == side {
    longest = sideline.usage.map(used => used.ticks).max()
    return sideline.usage.last_where(used => used.ticks == longest)?.tactic
      else panic("something has been played")
  }

  @team(side).tactic
}
