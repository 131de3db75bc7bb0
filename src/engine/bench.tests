// Swaps of roles, and the changes that a coach or the assistant makes.
import /src/balance { even_match }

// The slot of the man who has the ball, or is about to.
fn on_the_ball(game: Match) -> Slot {
  match game.play {
    :set_piece(set_piece) => set_piece.taker
    :at_feet(dribble) => dribble.slot
    :loose(flight) => flight.meant_for
    :shot(shot) => shot.shooter
    :celebration(_) | :full_time => keeper
  }
}

test "a swap that's undone at once changes nothing, at any moment of a match" (
  seed: Int,
  home: Style,
  away: Style,
) {
  set_time_limit(120s)
  var game = even_match(seed, home.tactic(), away.tactic()), rng = random.new(seed)
  while game.tick < half_ticks {
    game.step()
    var meddled = copy game
    side = Side.all[rng.below(2)]
    first = if rng.below(2) == 0 { on_the_ball(game) } else { rng.below(side_size) }
    second = rng.below(side_size)
    for _ in 0..2 { swap_roles(edit meddled, side, first, second) }
    is_unchanged = meddled == game
    expect is_unchanged
  }
}

test "a keeper and a forward who swap roles run to their new zones, and don't leap there" {
  var game = even_match(1, Style.long_ball.tactic(), Style.two_banks.tactic())
  while game.play is not :at_feet(_) or game.picture(:home).us[9].position.x < 20.0 { game.step() }
  before = game.picture(:home).us
  swap_roles(edit game, :home, keeper, 9)
  expect game.picture(:home).us[keeper] == before[9] and game.picture(:home).us[9] == before[keeper]

  for _ in 0..20 {
    was = game.picture(:home).us
    game.step()
    expect [keeper, 9].all(
      slot => distance(game.picture(:home).us[slot].position, was[slot].position) < 2.0
    )
  }

  expect game.picture(:home).us[keeper].position.x < before[9].position.x - 10.0
  expect game.picture(:home).us[9].position.x > before[keeper].position.x + 10.0
}

test "a coach replaces tired players, and nobody does that for the user" {
  var game = even_match(4, Style.high_press.tactic(), Style.high_press.tactic())
  game.set_bench(:away, each(Bench.assistant, Bench.coach(:stubborn)))
  game.play_to_end()
  expect game.team(:home).sheet.withdrawn.is_empty() and game.team(:away).sheet.withdrawn.size >= 3
  expect game.team(:away).tactic == Style.high_press.tactic()
}

test "a restless coach who's losing changes his shape" {
  var game = even_match(4, Style.two_banks.tactic(), Style.low_block.tactic())
  game.set_bench(:away, :coach(:restless))
  for _ in 0..9 {
    game.teams[0].tally.goals.push(tally.Goal { minute: 1, scorer: 9 })
  }

  while game.minute() < 62 { game.step() }
  expect game.team(:away).tactic == Style.high_press.tactic()
}

test "the user's side plays just as a rival's would, given the same substitutions" {
  ours = each(Side.all)
  var home_made = Style.high_press.tactic()
  home_made.move_zone(:with_ball, 9, 1, 0)
  var rivals = even_match(6, home_made, home_made)
  var users = copy rivals
  rivals.set_bench(ours, :coach(:stubborn))
  while not rivals.is_over() {
    rivals.step()
    users.step()
    for slot, player in rivals.team(ours).sheet.eleven.players {
      if users.team(ours).id_at(slot) != player { users.put_player(ours, slot, player) }
    }
  }

  users.set_bench(ours, :coach(:stubborn))
  expect users == rivals and not users.team(ours).sheet.withdrawn.is_empty()
}
