// A league season: the clubs as they stand, the matches so far, and the one that's under way.
part season/changes, season/results, season/rivals, season/round

import bytes { Bytes }
import random
import ./fixed
import ./clubs
import ./coach
import ./engine/engine { Bench, Match, Side, Switch }
import ./league {
  ClubId, Fixture, Game, Round, Score, Standing, club_count, games_per_round, round_count,
}
import ./lineup { Change, Eleven }
import ./playbook { Name, Playbook }
import ./selection
import ./squad { Percent, PlayerId, Squad }
import ./tactics { Slot, Tactic }
import ./tally { Tally }
import ./team { Team }

// A club between matches.
pub data Camp { players: Squad, eleven: Eleven, tactic: Tactic }

pub fn side_of(fixture: Fixture, club: ClubId) -> Side {
  if fixture.home == club { :home } else { :away }
}

pub type Season {
  seed: u64,
  pub readonly user: ClubId,
  pub readonly camps: [Camp; club_count],
  pub readonly rounds: List<[Report; games_per_round]> = [],

  // The user's match, from kick-off until the round is finished.
  pub readonly live: Match? = none,
  pub readonly has_assistant: Bool = false,
  pub readonly playbook: Playbook = playbook.empty,
}
  claim @rounds.size <= round_count
  claim @live is none or @rounds.size < round_count

  // Each round's results are for its own fixtures, and once they're in they stand.
  claim every round, reports in @rounds {
    every game in 0..games_per_round { reports[game].fixture == league.fixture(round, game) }
  }
  claim every method {
    @rounds.size >= old @rounds.size and identical(@rounds[..old @rounds.size], (old @rounds)[..])
  }
  // Until the round ends, nothing restarts my match or gives a substitution back.
  claim every method except [finish_round, record, prepare_rivals] {
    if old @live is some(before) {
      @live is some(game)
        and game.tick >= before.tick
        and every at in 0..2 { before.teams[at].sheet.leads_to(game.teams[at].sheet) }
    }
  }
  // No match, and nothing on the board, alters a saved plan or a standing order.
  claim every method except [set_playbook] { identical(@playbook, old @playbook) }
  // My own tactic changes only by my hand.
  claim every method except [set_tactic] { @camps[@user].tactic == old @camps[@user].tactic }

pub Season is Bytes

pub fn Season.new(seed: u64, user: ClubId, take book: Playbook = playbook.empty) -> Season {
  var rng = random.new(seed)
  camps = fixed.map(clubs.all, club => {
    var players = squad.invent(edit rng, club.level)
    for edit player in players {
      player.ratings[Int(club.forte)] = min(player.rating(club.forte) + 2, 20)
    }

    tactic = club.favorite.tactic()
    Camp { players, eleven: selection.best_eleven(players, tactic), tactic }
  })

  Season { seed, user, camps, playbook: book }
}

// A seed for the season after this one.
pub fn Season.next_seed(self) -> u64 { @seed_for(round_count * games_per_round) }

// A seed for each match. Stream 0 made the squads.
fn Season.seed_for(self, number: Int) -> u64 {
  var rng = random.stream(@seed, 1 + number)
  rng.next()
}

// The round that's under way or comes next, or none once the season is over.
pub fn Season.round(self) -> Round? { Round.of(@rounds.size) }

pub fn Season.next_fixture(self) -> Fixture? {
  round = try @round()
  league.fixture(round, league.game_of(round, @user))
}

// The user's side in the current or next match.
pub fn Season.user_side(self) -> Side {
  claim if @next_fixture() is some(fixture) {
    @user == if result is :home { fixture.home } else { fixture.away }
  }

  if @next_fixture() is some(fixture) { side_of(fixture, @user) } else { :home }
}

// A club as it is now. If it's in the user's match, that's its tactic, men and legs on the pitch.
pub fn Season.camp_now(self, club: ClubId) -> Camp {
  var camp = copy @camps[club]
  if @live is some(game) and @next_fixture() is some(fixture) and fixture.involves(club) {
    side = game.team(side_of(fixture, club))
    (camp.eleven, camp.tactic) = (side.sheet.eleven, side.tactic)
    for id in 0..squad.squad_size { camp.players[id].fitness = side.fitness(id) }
  }

  camp
}
