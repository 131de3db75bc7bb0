// Helpers for any test that needs a playbook. Each has the plans "Park" and "Chase", and the
// standing orders that the test gives.
import ./app { Career }
import ./driver { Driver, cinder_vale }
import ./engine/engine { Match }
import ./playbook { Minute, Order, Playbook, Scoreline }
import ./season { Season }
import ./styles { Style }
import ./tactics { Tactic }

pub const park = Style.low_block.tactic()
pub const chase = Style.long_ball.tactic()

// Cinder Vale's own tactic.
pub const wing_traps = Style.wing_backs.tactic()

pub fn order(from: Minute, score: Scoreline, plan: Str) -> Order { Order { from, score, plan } }

pub fn book_with(orders: [Order]) -> Playbook {
  var book = playbook.empty
  {
    book.add("Park", park)
    book.add("Chase", chase)
  } catch _ {
    panic("there's room")
  }

  for id, given in orders { book.set_order(id, given) }
  book
}

// Cinder Vale's new season.
pub fn season_with(seed: u64, orders: [Order]) -> Season {
  Season.new(seed, cinder_vale, book_with(orders))
}

// That season, on its first page.
pub fn coach_with(seed: u64, orders: [Order]) -> Driver {
  var user = driver.start()
  user.app = :coaching(Career { season: season_with(seed, orders) })
  user
}

// Each switch so far, such as "67' Chase" or "80' own".
pub fn switches(game: Match) -> List<Text> {
  game.switches().map(switch => "{switch.minute}' {switch.plan else "own"}")
}

// Finishes the round, and returns the tactic of mine that a studious coach will go by.
pub fn studied(edit season: Season) -> Tactic {
  us = season.user_side()
  season.finish_round()
  season.reports_of(season.user)[0].tactics[Int(us)]
}
