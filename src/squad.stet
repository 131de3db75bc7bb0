// Players, their abilities, and how their legs recover between matches.
import random { Rng }
import ./fixed

pub const squad_size = 18

// A player's place in his club's squad. His shirt number is one more.
pub type PlayerId = Int where 0 <= it < squad_size
pub type Rating = Int where 1 <= it <= 20
pub type Percent = Int where 0 <= it <= 100

// `effect` follows "The squad is good at".
pub table Ability | short: Str | effect: Str {
  pace            | "Pac"      | "reaching the ball first"
  passing         | "Pas"      | "hitting the spot they aim at"
  touch           | "Tou"      | "controlling and keeping the ball"
  vision          | "Vis"      | "judging their options"
  shooting        | "Sho"      | "finishing chances"
  tackling        | "Tac"      | "winning duels"
  stamina         | "Sta"      | "lasting a match, and recovering"
  keeping         | "Kee"      | "saving shots"
}

const ability_count = 8

// `strengths` is what the position adds to each ability, in the order of Ability's cases.
pub table Position | short: Str | strengths: [Int; ability_count] {
  keeper           | "GK"       | [-3, -1, -1, 0, -8, -3, 0, 2]
  defender         | "DF"       | [0, -1, -1, -1, -4, 3, 0, -8]
  midfielder       | "MF"       | [0, 2, 1, 2, -1, 0, 2, -8]
  forward          | "FW"       | [2, -1, 1, 0, 3, -4, -1, -8]
}

pub data Player {
  name: Text,
  position: Position,
  ratings: [Rating; ability_count],
  fitness: Percent = 100,
}

pub type Squad = [Player; squad_size]

pub fn shirt(player: PlayerId) -> Int { player + 1 }

pub fn Player.rating(self, ability: Ability) -> Rating { @ratings[Int(ability)] }

// An ability on a scale where an average player has 0, and the best about 1.
pub fn Player.edge(self, ability: Ability) -> F64 { F64(@rating(ability) - 11) / 9.0 }

// How well he'd do in a position, on the scale of a Rating.
pub fn Player.quality_as(self, position: Position) -> F64 {
  needed: [Ability; 4] = match position {
    :keeper => [:keeping, :keeping, :keeping, :passing]
    :defender => [:tackling, :tackling, :pace, :passing]
    :midfielder => [:passing, :vision, :touch, :stamina]
    :forward => [:shooting, :shooting, :pace, :touch]
  }

  F64(needed.sum(ability => @rating(ability))) / 4.0
}

// A week's rest gives back less than a hard match takes, so a squad has to be rotated.
pub fn fitness_after_rest(at_full_time: Percent, stamina: Rating) -> Percent {
  // Rest always helps a tired player.
  claim result > at_full_time or result == 100

  // One week never brings back a player who has lost a quarter of his legs.
  claim at_full_time > 75 or result < 100

  min(at_full_time + 8 + stamina / 2 + (100 - at_full_time) / 4, 100)
}

const positions: [Position; squad_size] = [
  :keeper,
  :defender,
  :defender,
  :defender,
  :defender,
  :midfielder,
  :midfielder,
  :midfielder,
  :forward,
  :forward,
  :forward,
  :keeper,
  :defender,
  :defender,
  :midfielder,
  :midfielder,
  :midfielder,
  :forward,
]

const name_starts =
  "Ash Bel Cor Dal Esk Fen Gar Hal Ing Jor Kel Lom Mar Nov Ok Pel Ros Sol Tav Vel".words()
    .map(word => "{word}")

const name_ends = "by ton ez ini ov sen ara ic aku er ard ley o anu".words().map(word => "{word}")

// Invents a squad whose first eleven has ratings around `level`. The reserves are a little weaker.
pub fn invent(edit rng: Rng, level: Rating) -> Squad {
  // No two names start alike, so that team-mates are easy to tell apart.
  starts = rng.sample(name_starts, squad_size)
  fixed.filled_by(id => {
    position = positions[id]
    base = if id < 11 { level } else { level - 1 }
    Player {
      name: starts[id] + name_ends[rng.below(name_ends.size)],
      position,
      ratings: fixed.map(position.strengths, bonus => {
        (base + bonus + rng.between(-2, 2) + rng.between(-1, 1)).clamp(1, 20)
      }),
    }
  })
}

test "a squad has two keepers who can keep, and names that differ" (seed: Int) {
  var rng = random.new(seed)
  players = invent(edit rng, 11)
  expect players.count(player => player.rating(:keeping) >= 8) == 2
  expect players.all(player => players.count(other => other.name == player.name) == 1)
}

expect Ability.all.size == ability_count

test fitness_after_rest {
  40, 10 => 68
  40, 20 => 73
  90, 10 => 100
}
