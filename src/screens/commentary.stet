// Words for what happens in a match.
import /src/clubs
import /src/engine/engine { Incident, Match, Restart, Side, Switch }
import /src/league { Fixture }

pub fn club_name(fixture: Fixture, side: Side) -> Text {
  clubs.all[if side is :home { fixture.home } else { fixture.away }].name
}

fn restart_name(kind: Restart) -> Text {
  if kind is :penalty { "PENALTY" } else { kind.name.replace("_", " ") }
}

pub fn describe(game: Match, fixture: Fixture, incident: Incident) -> Text {
  club = club_name(fixture, incident.side)
  players = game.team(incident.side).players
  match incident.what {
    :goal(id) => "GOAL! {players[id].name} scores for {club}!"
    :own_goal(id) =>
      "GOAL! {game.team(incident.side.other()).players[id].name} puts it in his own net!"
    :saved(id) => "{players[id].name} shoots, and the keeper saves."
    :missed(id) => "{players[id].name} shoots wide."
    :blocked(id) => "{players[id].name}'s shot is blocked."
    :tackle(id) => "{players[id].name} wins the ball with a tackle."
    :interception(id) => "{players[id].name} gets there first."
    :poor_touch(id) => "A poor touch from {players[id].name}."
    :offside(id) => "{players[id].name} is offside."
    :awarded(kind) => "It's a {restart_name(kind)} to {club}."
    :press(trigger) => "{trigger.title}, and {club} press!"
    :substitution(on, off) => "{club} bring on {players[on].name} for {players[off].name}."
    :half_time => "That's half time. {club} to kick off."
    :new_style(style) => "{club} switch to a {style.title}."
  }
}

// How many ticks an incident stays on the screen, whatever lesser ones follow it.
fn staying_power(incident: Incident) -> Int {
  match incident.what {
    :goal(_) | :own_goal(_) | :new_style(_) => 60
    :substitution(_, _) => 30
    :saved(_) | :missed(_) | :blocked(_) | :offside(_) | :awarded(_) => 20
    :press(_) | :half_time => 12
    :tackle(_) | :interception(_) | :poor_touch(_) => 8
  }
}

// The incident to be talking about now, if any is recent enough.
pub fn latest(incidents: [Incident], now: Int) -> Incident? {
  recent = incidents.last_items(12)
  if recent.last_where(each => each.what.is_goal() or each.what is :half_time) is some(milestone)
      and now < milestone.tick + 20 {
    return milestone
  }

  incident = try recent.max_by(each => each.tick + staying_power(each))
  if now < incident.tick + staying_power(incident) + 12 { incident } else { none }
}

// How many ticks a switch stays on the screen, and how few if another follows it. The second is
// more than a beat at top speed.
const switch_stays = 72
const switch_stays_at_least = 13

// The user's switch to be announcing now. Each has its turn, however soon the next one comes.
pub fn latest_switch(game: Match) -> Switch? {
  var shown: Switch? = none, turn = -switch_stays_at_least
  for switch in game.switches() {
    turn = max(switch.tick, turn + switch_stays_at_least)
    if turn <= game.tick < turn + switch_stays { shown = switch }
  }

  shown
}

pub fn announce(switch: Switch) -> Text {
  if switch.plan is some(name) { "We switch to {name}." } else { "We switch to your own tactic." }
}
