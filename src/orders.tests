// Standing orders in real matches.
import ./engine/engine { Match, Side }
import ./league
import ./playbook { Minute, Order, Scoreline }
import ./sample_plans {
  book_with, chase, coach_with, order, park, season_with, studied, switches, wing_traps,
}
import ./season { Season }
import ./styles { Style }

fn first_match(seed: u64, orders: [Order]) -> Match {
  var user = coach_with(seed, orders)
  user.play_until(91)
  user.game()
}

fn goals(game: Match) -> Text {
  game.incidents
    .filter_map(incident => if incident.what is :goal(id) {
      "{game.team(incident.side).players[id].name} {incident.tick / 60 + 1}'"
    } else {
      none
    })
    .join(", ")
}

test "plans that no order calls for change nothing" {
  game = first_match(3, each(List<Order>(), [order(60, :two_behind, "Chase")]))
  expect goals(game) == "Novara 67'" and switches(game).is_empty()
}

test "an order waits for both its minute and its score" {
  (from, first) = each((60, "67' Chase"), (70, "70' Chase"))
  game = first_match(3, [order(from, :behind, "Chase")])
  expect goals(game).starts_with("Novara 67'") and switches(game)[0] == first
}

test "an order from the first minute plays just as its plan would on the board" {
  expect goals(first_match(3, [order(1, :any_score, "Park")]))
    == "Rossen 7', Corer 43', Corer 61', Novard 65'"
}

test "my own tactic is back as soon as no order fits" {
  game = first_match(3, [order(1, :level, "Park")])
  expect goals(game).starts_with("Rossen 7'") and switches(game)[..2] == ["1' Park", "7' own"]
}

test "the first order that fits is the one that's followed" {
  (parking, chasing) = (order(22, :two_behind, "Park"), order(22, :behind, "Chase"))
  expect switches(first_match(4, [parking, chasing]))[0] == "22' Park"

  other_way = switches(first_match(4, [chasing, parking]))
  expect other_way[0] == "22' Chase" and not other_way.any(text => text.contains("Park"))
}

test "passing from one order to another for the same plan is no switch" {
  game = first_match(3, [order(50, :any_score, "Park"), order(20, :any_score, "Park")])
  expect switches(game) == ["20' Park"]
}

test "an edit in a pause counts when play goes on, and only as it was left" {
  var user = coach_with(3, []), by_hand = coach_with(3, [])
  user.play_until(30)
  by_hand.play_until(30)
  by_hand.career().season.set_tactic(chase)
  user.career().season.set_playbook(book_with([order(1, :any_score, "Park")]))
  user.career().season.set_playbook(book_with([order(1, :any_score, "Chase")]))
  expect switches(user.game()).is_empty()

  user.play_until(35)
  by_hand.play_until(35)
  expect switches(user.game()) == ["30' Chase"] and user.game().teams == by_hand.game().teams
}

// What the orders call for, worked out without the playbook's help.
fn wanted(orders: [Order], game: Match, us: Side) -> Text {
  (ours, theirs) = (game.goals(us), game.goals(us.other()))
  fitting = orders.filter(
    given => given.from <= game.minute() and match given.score {
      :any_score => true
      :level => ours == theirs
      :behind => ours < theirs
      :ahead => ours > theirs
      :two_behind => ours + 1 < theirs
      :two_ahead => ours > theirs + 1
    }
  )

  if fitting.is_empty() { "own" } else { fitting[0].plan }
}

test "at every tick, and for every kick-off, my side plays what's called for" (
  seed: u64,
  club: league.ClubId,
  has_assistant: Bool,
  drawn: [(Minute, Scoreline, Bool); 3],
) {
  set_time_limit(120s)
  var orders =
    drawn.map(((from, score, parks)) => order(from, score, if parks { "Park" } else { "Chase" }))

  // This one falls due at the second half's kick-off.
  orders.push(order(46, :any_score, "Park"))
  var season = Season.new(seed, club, book_with(orders)), playing = "own", expected = List<Text>()
  if has_assistant { season.toggle_assistant() }
  (us, own) = (season.user_side(), copy season.tactic())
  season.kick_off()
  var game = copy season.live else panic("it has kicked off")
  loop {
    called = wanted(orders, game, us)
    if called != playing { expected.push("{game.minute()}' {called}") }
    playing = called
    tactic = if called == "own" { own } else if called == "Park" { park } else { chase }
    expect game.team(us).tactic == tactic

    if game.play is :set_piece(restart)
        and restart.kind is :kick_off
        and restart.due == game.tick + restart.kind.wait {
      for slot, runner in game.team(us).runners {
        expect us.view(runner.body.position).y == tactic.zone(:without_ball, slot).middle().y
      }
    }

    if game.is_over() { break }
    game.step()
  }

  expect switches(game) == expected

  season.finish_round()
  expect season.reports_of(club)[0].tally_of(club) == game.team(us).tally
  expect season.tactic() == own and season.playbook == book_with(orders)
}

test "a whole season with Park ordered from the start has the table of one with Park on the board" {
  set_time_limit(120s)
  var ordered = season_with(3, [order(1, :any_score, "Park")]), by_hand = season_with(3, [])
  by_hand.set_tactic(park)
  for _ in 0..league.round_count {
    ordered.finish_round()
    by_hand.finish_round()
  }

  expect ordered.standings() == by_hand.standings() and ordered.tactic() == wing_traps
}

test "a late order doesn't fool a studious coach, and an early one is what he prepares for" {
  (from, answer) = each((85, Style.two_banks), (30, Style.possession))
  var season = season_with(3, [order(from, :any_score, "Park")])
  for _ in 0..2 { season.finish_round() }
  harrow_mill = 7
  expect season.next_fixture()?.involves(harrow_mill) == true
  expect season.camps[harrow_mill].tactic == answer.tactic()
}

test "of two that were called for as long, he takes the later" {
  (from, expected) = each((46, park), (47, wing_traps))
  var user = coach_with(3, [order(from, :any_score, "Park")])
  user.play_until(46)
  expect user.game().tick == 45 * 60
  user.play_until(91)
  expect user.game().tick == 90 * 60 and studied(edit user.career().season) == expected
}

test "he adds up a plan's spells, and takes it as I last played it" {
  // Park has 20 minutes and then 21, and Chase has 35 between them.
  orders = [
    order(70, :any_score, "Park"),
    order(35, :any_score, "Chase"),
    order(15, :any_score, "Park"),
  ]
  var user = coach_with(3, orders), changed = copy park
  changed.cycle_passing()
  minute = each(20, 80)
  user.play_until(minute)
  edit season = user.career().season
  season.set_tactic(changed)
  expect studied(edit season) == if minute == 80 { changed } else { park }
}

test "he doesn't see a change to my own tactic that I never played" {
  var user = coach_with(3, [])
  user.play_until(80)
  edit season = user.career().season
  season.set_tactic(chase)
  season.set_playbook(book_with([order(1, :any_score, "Park")]))
  expect studied(edit season) == wing_traps and season.tactic() == chase
}
