// One side during a match: its players' bodies and legs, its tactic, and its press.
import ./fixed
import ./lineup { Eleven, TeamSheet }
import ./movement { Run }
import ./pitch
import ./reach { Body }
import ./squad { Percent, Player, PlayerId, Squad, squad_size }
import ./tactics { Slot, Tactic, Trigger, side_size }
import ./tally { Tally }

// A count of the simulation's steps. A match has about 5,400.
pub type Tick = Int where 0 <= it <= 60_000

const press_ticks = 24

// A player who has just kicked the ball or been beaten can't touch it until `recovers_at`.
pub data Runner { body: Body, run: Run, recovers_at: Tick = 0 }

pub data Press { trigger: Trigger, until: Tick }

pub data Team {
  players: Squad,
  sheet: TeamSheet,
  tactic: Tactic,
  runners: [Runner; side_size],

  // What each player of the squad has left, from 0 to 1.
  energy: [F64; squad_size],
  press: Press? = none,
  tally: Tally = Tally {},
}

pub fn Team.new(players: Squad, eleven: Eleven, tactic: Tactic) -> Team {
  waiting = Runner {
    body: Body { position: pitch.center },
    run: Run { target: pitch.center, effort: 0.0 },
  }

  Team {
    players,
    sheet: TeamSheet.new(eleven),
    tactic,
    runners: [waiting; side_size],
    energy: fixed.map(players, player => F64(player.fitness) / 100.0),
  }
}

pub fn Team.id_at(self, slot: Slot) -> PlayerId { @sheet.eleven.players[slot] }

pub fn Team.player_at(self, slot: Slot) -> read Player { @players[@id_at(slot)] }

// Two players have changed slots. Each takes his body with him, and is given the other's run.
pub fn Team.swap_bodies(edit self, a: Slot, b: Slot) {
  (@runners[a], @runners[b]) =
    (Runner { ..@runners[b], run: @runners[a].run }, Runner { ..@runners[a], run: @runners[b].run })
}

pub fn Team.fitness(self, player: PlayerId) -> Percent {
  (@energy[player] * 100.0).round().to_int_clamped(0, 100)
}

// A player's edge in an ability, less what tiredness has taken off it.
pub fn Team.form(self, slot: Slot, ability: squad.Ability) -> F64 {
  @player_at(slot).edge(ability) - 1.2 * (1.0 - @energy[@id_at(slot)])
}

// Moves every player for one tick. Sprinting costs far more than jogging, and tired legs are
// slower.
pub fn Team.run(edit self, now: Tick) {
  for slot in 0..side_size {
    id = @id_at(slot)
    edit runner = @runners[slot]
    runner.body.top_speed = (7.4 + 0.6 * @players[id].edge(:pace)) * (0.75 + 0.25 * @energy[id])
    runner.body.run(
      runner.run.target,
      if now < runner.recovers_at { 0.4 } else { runner.run.effort },
    )

    strain = runner.body.velocity.length_squared() / (runner.body.top_speed * runner.body.top_speed)
    cost = (0.00002 + 0.0007 * strain * strain * strain) * (1.0 - 0.3 * @players[id].edge(:stamina))
    @energy[id] *= 1.0 - cost
  }
}

pub fn Team.is_pressing(self, now: Tick) -> Bool { @press is some(press) and now < press.until }

// Tells the team that something has happened which a coach might press on. Returns whether that set
// off a new press, which lasts for a few seconds after `now + delay`.
pub fn Team.notice(edit self, trigger: Trigger, now: Tick, delay: Tick = 0) -> Bool {
  claim result == (@tactic.presses_on(trigger) and not (old self).is_pressing(now))
  claim if result { @is_pressing(now) } else { identical(self, old self) }

  if not @tactic.presses_on(trigger) or @is_pressing(now) { return false }
  @press = Press { trigger, until: now + delay + press_ticks }
  @tally.presses[Int(trigger)] += 1
  true
}

// The team has the ball back, so any press is over, and has worked.
pub fn Team.end_press(edit self, now: Tick) {
  if @press is some(press) and now < press.until { @tally.presses_won[Int(press.trigger)] += 1 }
  @press = none
}
