// Words for what happens in a match.
import /src/clubs
import /src/engine/engine { Incident, Match, Restart, Side, Switch }
import /src/league { Fixture }

pub fn club_name(fixture: Fixture, side: Side) -> Text {
  clubs.all[if side is :home { fixture.home } else { fixture.away }].name
}

fn restart_name(kind: Restart) -> Text {
  if kind is :penalty { "PENALTY" } else { kind.name.replace("_", " ") }
}

pub fn describe(game: Match, fixture: Fixture, incident: Incident) -> Text {
  club = club_name(fixture, incident.side)
  players = game.team(incident.side).players
  match incident.what {
    :goal(id) => "GOAL! {players[id].name} scores for {club}!"
    :own_goal(id) =>
      "GOAL! {game.team(incident.side.other()).players[id].name} puts it in his own net!"
    :saved(id) => "{players[id].name} shoots, and the keeper saves."
    :missed(id) => "{players[id].name} shoots wide."
    :blocked(id) => "{players[id].name}'s shot is blocked."
    :tackle(id) => "{players[id].name} wins the ball with a tackle."
    :interception(id) => "{players[id].name} gets there first."
    :poor_touch(id) => "A poor touch from {players[id].name}."
    :offside(id) => "{players[id].name} is offside."
    :awarded(kind) => "It's a {restart_name(kind)} to {club}."
    :press(trigger) => "{trigger.title}, and {club} press!"
    :substitution(on, off) => "{club} bring on {players[on].name} for {players[off].name}."
    :half_time => "That's half time. {club} to kick off."
    :new_style(style) => "{club} switch to a {style.title}."
  }
}

// The incident to be talking about now, if any is recent enough. A fresh milestone comes first,
// then a change whose turn it is, and then whatever else is still news.
pub fn latest(incidents: [Incident], now: Int) -> Incident? {
  fresh_milestone(incidents, now) else change_in_turn(incidents, now) else news(incidents, now)
}

fn is_milestone(incident: Incident) -> Bool {
  incident.what.is_goal() or incident.what is :awarded(:penalty) | :half_time
}

// A milestone is announced as it happens, and nothing else is for this many ticks. Play stops for
// about that long, and it's more than a beat at top speed.
const milestone_ticks = 20

fn fresh_milestone(incidents: [Incident], now: Int) -> Incident? {
  milestone = try incidents.last_where(each => is_milestone(each))
  if now < milestone.tick + milestone_ticks { milestone } else { none }
}

fn is_change(incident: Incident) -> Bool { incident.what is :substitution(_, _) | :new_style(_) }

// How many ticks a change has the line for.
fn turn_length(change: Incident) -> Int {
  if change.what is :new_style(_) { 60 } else { 30 }
}

// How many ticks the changes wait after a milestone.
fn wait_after(milestone: Incident) -> Int {
  match milestone.what {
    :goal(_) | :own_goal(_) => 60
    :awarded(:penalty) => 40  // so that no substitution comes before we've heard how it ended
    else => milestone_ticks
  }
}

// Each turn comes after the last, and clear of every milestone, so one that a milestone cuts short
// is given again.
fn change_in_turn(incidents: [Incident], now: Int) -> Incident? {
  milestones = incidents.filter(each => is_milestone(each))
  queue = incidents.filter(each => is_change(each))
  var start = 0
  for change in queue.sorted_by(each => (each.tick, each.what is :substitution(_, _))) {
    start = max(start, change.tick)
    for milestone in milestones {
      if milestone.tick >= start + turn_length(change) { break }
      start = max(start, milestone.tick + wait_after(milestone))
    }

    if start <= now < start + turn_length(change) { return change }
    start += turn_length(change)
  }

  none
}

// The tick at which an incident stops being news.
fn stale_at(incident: Incident) -> Int {
  incident.tick + match incident.what {
    :goal(_) | :own_goal(_) => 72
    :awarded(:penalty) => 52
    :saved(_) | :missed(_) | :blocked(_) | :offside(_) | :awarded(_) => 32
    :press(_) | :half_time => 24
    :tackle(_) | :interception(_) | :poor_touch(_) => 20
    :substitution(_, _) | :new_style(_) => 0  // A change is only announced in its turn.
  }
}

// The incident that will be news for longest, so that a lesser one doesn't replace it too soon.
fn news(incidents: [Incident], now: Int) -> Incident? {
  incident = try incidents.max_by(each => stale_at(each))
  if now < stale_at(incident) { incident } else { none }
}

// How many ticks a switch stays on the screen, and how few if another follows it. The second is
// more than a beat at top speed.
const switch_stays = 72
const switch_stays_at_least = 13

// The user's switch to be announcing now. Each has its turn, however soon the next one comes.
pub fn latest_switch(game: Match) -> Switch? {
  var shown: Switch? = none, turn = -switch_stays_at_least
  for switch in game.switches() {
    turn = max(switch.tick, turn + switch_stays_at_least)
    if turn <= game.tick < turn + switch_stays { shown = switch }
  }

  shown
}

pub fn announce(switch: Switch) -> Text {
  if switch.plan is some(name) { "We switch to {name}." } else { "We switch to your own tactic." }
}
