// The user's standing orders at work: they switch his side between his own tactic and his plans.
part of engine

// `plan` is none for a switch back to the user's own tactic.
pub data Switch { tick: Tick, minute: u8, plan: Name? }

// How long a plan, or the user's own tactic, has been played in all, and how it was last played.
pub data Usage { plan: Name?, ticks: Tick, tactic: Tactic }

pub data Sideline {
  side: Side,
  book: Playbook,

  // The user's own tactic as he left it. While he's playing it, the team has the latest.
  set_aside: Tactic,
  switches: List<Switch> = [],

  // In the order that they were last played.
  usage: List<Usage>,
}

// The plan that's being played, if an order called for one.
pub fn Match.plan(self) -> Name? {
  sideline = try @sideline
  (try sideline.switches.last()).plan
}

pub fn Match.switches(self) -> [Switch] {
  if @sideline is some(sideline) { sideline.switches } else { [] }
}

// A side's own tactic, whether or not it's playing it.
pub spec fn Match.own_tactic(self, at: Int) -> Tactic {
  if @sideline is some(sideline) and Int(sideline.side) == at and @plan() is not none {
    sideline.set_aside
  } else {
    @teams[at].tactic
  }
}

// The user is on whatever his orders call for, at this minute and score.
pub spec fn Match.is_as_ordered(self) -> Bool {
  sideline = @sideline else return true
  @plan() == sideline.book.called_for(@minute(), @lead(sideline.side))
}

// What a side is to play when play goes on. A change by hand stands until there's a switch.
spec fn Match.tactic_due(self, at: Int) -> Tactic? {
  sideline = @sideline else return @teams[at].tactic
  if Int(sideline.side) != at or @is_as_ordered() { return @teams[at].tactic }
  name = sideline.book.called_for(@minute(), @lead(sideline.side)) else return @own_tactic(at)
  sideline.book.plan(name)?.tactic
}

// The playbook is as it was. The user's tactic has changed only if there's been a switch, and a
// switch to a plan has brought that plan as it's saved.
spec fn Match.keeps_to_the_book(self, before: Match) -> Bool {
  was = before.sideline else return @sideline is none
  now = @sideline else return false
  at = Int(was.side)
  now.side == was.side
    and identical(now.book, was.book)
    and now.switches.size >= was.switches.size
    and if before.benches[at] is :user | :assistant {
      if now.switches.size == was.switches.size {
        @plan() == before.plan() and @teams[at].tactic == before.teams[at].tactic
      } else if @plan() is some(name) {
        now.book.plan(name)?.tactic == @teams[at].tactic
      }
    }
}

// The orders are first followed when play goes on, so editing them in a pause makes no switch.
pub fn Match.set_playbook(edit self, side: Side, book: Playbook) {
  claim @sideline is some(sideline) and identical(sideline.book, book)
  claim @plan() == (old self).plan()
  claim every at in 0..2 { @own_tactic(at) == (old self).own_tactic(at) }

  if edit @sideline is some(sideline) {
    sideline.book = book
  } else {
    // A match that an older release saved gets here after some of it has been played.
    own = @team(side).tactic
    usage: List<Usage> = [Usage { plan: none, ticks: @tick, tactic: own }]
    @sideline = Sideline { side, book, set_aside: own, usage }
  }
}

// Switches the user's side if something else has come to be called for.
fn Match.follow_orders(edit self) {
  claim @is_as_ordered() and @keeps_to_the_book(old self)
  claim if (old self).is_as_ordered() { identical(self, old self) }
  claim every at in 0..2 {
    (old self).tactic_due(at) == @teams[at].tactic
      and @own_tactic(at) == (old self).own_tactic(at)
      and identical(@teams[at], Team { ..(old @teams)[at], tactic: @teams[at].tactic })
  }

  side = @sideline?.side else return
  (playing, minute, lead) = (@plan(), @minute(), @lead(side))
  edit sideline = @sideline else return
  called = sideline.book.called_for(minute, lead)
  if called == playing { return }

  edit tactic = @teams[Int(side)].tactic
  if playing is none { sideline.set_aside = tactic }
  tactic = if called is some(name) {
    sideline.book.plan(name)?.tactic else panic("an order names a plan")
  } else {
    sideline.set_aside
  }

  sideline.switches.push(Switch { tick: @tick, minute, plan: called })
}

// A kick-off puts everybody in his zone, so any switch has to come first.
fn Match.start_play(edit self, kicking: Side) {
  claim @is_as_ordered() and @keeps_to_the_book(old self)
  claim every at in 0..2 {
    (old self).tactic_due(at) == @teams[at].tactic
      and @own_tactic(at) == (old self).own_tactic(at)
      and identical(@teams[at].sheet, (old @teams)[at].sheet)
      and @teams[at].press is none
  }

  @follow_orders()
  @kick_off(kicking)
}

// Puts the tick that's being played down to whatever is called for.
fn Match.count_usage(edit self) {
  plan = @plan()
  edit sideline = @sideline else return
  earlier = if sideline.usage.find_where(used => used.plan == plan) is some(at) {
    sideline.usage.remove(at).ticks
  } else {
    0
  }

  sideline.usage.push(Usage { plan, ticks: earlier + 1, tactic: @teams[Int(sideline.side)].tactic })
}

// What a studious coach makes of a side's match. For the user that's whatever was called for
// longest, or of two the later. For a rival it's the tactic that he ended with.
pub fn Match.main_tactic(self, side: Side) -> Tactic {
  claim if @sideline is some(sideline) and sideline.side == side {
    any at, longest in sideline.usage {
      result == longest.tactic and every other, used in sideline.usage {
        used.ticks < longest.ticks or (used.ticks == longest.ticks and other <= at)
      }
    }
  } else {
    result == @teams[Int(side)].tactic
  }

  if @sideline is some(sideline) and sideline.side == side {
    longest = sideline.usage.map(used => used.ticks).max()
    return sideline.usage.last_where(used => used.ticks == longest)?.tactic
      else panic("something has been played")
  }

  @team(side).tactic
}
