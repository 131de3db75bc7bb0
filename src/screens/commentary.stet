// Words for what happens in a match.
import /src/clubs
import /src/engine/engine { Incident, Match, Restart, Side, Switch }
import /src/league { Fixture }

pub fn club_name(fixture: Fixture, side: Side) -> Text {
  clubs.all[if side is :home { fixture.home } else { fixture.away }].name
}

fn restart_name(kind: Restart) -> Text {
  if kind is :penalty { "PENALTY" } else { kind.name.replace("_", " ") }
}

pub fn describe(game: Match, fixture: Fixture, incident: Incident) -> Text {
  club = club_name(fixture, incident.side)
  players = game.team(incident.side).players
  match incident.what {
    :goal(id) => "GOAL! {players[id].name} scores for {club}!"
    :own_goal(id) =>
      "GOAL! {game.team(incident.side.other()).players[id].name} puts it in his own net!"
    :saved(id) => "{players[id].name} shoots, and the keeper saves."
    :missed(id) => "{players[id].name} shoots wide."
    :blocked(id) => "{players[id].name}'s shot is blocked."
    :tackle(id) => "{players[id].name} wins the ball with a tackle."
    :interception(id) => "{players[id].name} gets there first."
    :poor_touch(id) => "A poor touch from {players[id].name}."
    :offside(id) => "{players[id].name} is offside."
    :awarded(kind) => "It's a {restart_name(kind)} to {club}."
    :press(trigger) => "{trigger.title}, and {club} press!"
    :substitution(on, off) => "{club} bring on {players[on].name} for {players[off].name}."
    :half_time => "That's half time. {club} to kick off."
    :new_style(style) => "{club} switch to a {style.title}."
  }
}

// How many ticks an incident stays on the screen, whatever lesser ones follow it.
fn staying_power(incident: Incident) -> Int {
  match incident.what {
    :goal(_) | :own_goal(_) | :new_style(_) => 60
    :awarded(:penalty) => 40  // so that no substitution comes before we've heard how it ended
    :substitution(_, _) => 30
    :saved(_) | :missed(_) | :blocked(_) | :offside(_) | :awarded(_) => 20
    :press(_) | :half_time => 12
    :tackle(_) | :interception(_) | :poor_touch(_) => 8
  }
}

// A milestone is announced as it happens, and nothing else is for this many ticks. Play stops for
// about that long, and it's more than a beat at top speed.
const milestone_ticks = 20

fn is_milestone(incident: Incident) -> Bool {
  incident.what.is_goal() or incident.what is :awarded(:penalty) | :half_time
}

fn waits_its_turn(incident: Incident) -> Bool {
  incident.what is :substitution(_, _) | :new_style(_)
}

// The substitution or new shape whose turn it is. Each turn comes after the last, and clear of
// every milestone, so one that a milestone cuts short is given again.
fn in_turn(incidents: [Incident], now: Int) -> Incident? {
  milestones = incidents.filter(each => is_milestone(each))
  queue = incidents.filter(each => waits_its_turn(each))
  var start = 0
  for incident in queue.sorted_by(each => (each.tick, each.what is :substitution(_, _))) {
    start = max(start, incident.tick)
    for milestone in milestones {
      if milestone.tick >= start + staying_power(incident) { break }
      start = max(start, milestone.tick + max(staying_power(milestone), milestone_ticks))
    }

    if start <= now < start + staying_power(incident) { return incident }
    start += staying_power(incident)
  }

  none
}

// The incident to be talking about now, if any is recent enough.
pub fn latest(incidents: [Incident], now: Int) -> Incident? {
  if incidents.last_where(each => is_milestone(each)) is some(milestone)
      and now < milestone.tick + milestone_ticks {
    return milestone
  }

  if in_turn(incidents, now) is some(change) { return change }
  rest = incidents.filter(each => not waits_its_turn(each))
  incident = try rest.max_by(each => each.tick + staying_power(each))
  if now < incident.tick + staying_power(incident) + 12 { incident } else { none }
}

// How many ticks a switch stays on the screen, and how few if another follows it. The second is
// more than a beat at top speed.
const switch_stays = 72
const switch_stays_at_least = 13

// The user's switch to be announcing now. Each has its turn, however soon the next one comes.
pub fn latest_switch(game: Match) -> Switch? {
  var shown: Switch? = none, turn = -switch_stays_at_least
  for switch in game.switches() {
    turn = max(switch.tick, turn + switch_stays_at_least)
    if turn <= game.tick < turn + switch_stays { shown = switch }
  }

  shown
}

pub fn announce(switch: Switch) -> Text {
  if switch.plan is some(name) { "We switch to {name}." } else { "We switch to your own tactic." }
}
