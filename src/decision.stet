// The record of one choice by the player on the ball. The match acts on this record and the screen
// shows it, so there's no second account of what he was thinking.
import bytes { Bytes }
import ./pitch { Point }
import ./squad { Percent }
import ./tactics { Slot }

// A pass names the team-mate that it's meant for.
pub type Action =
  | to_feet(Slot)
  | into_space(Slot)
  | lofted(Slot)
  | over_the_top(Slot)
  | carry
  | shoot
  | clear

pub fn Action.receiver(self) -> Slot? {
  match self {
    :to_feet(slot) | :into_space(slot) | :lofted(slot) | :over_the_top(slot) => slot
    :carry | :shoot | :clear => none
  }
}

// Thousandths of a goal.
pub type Stake = Int where 0 <= it <= 1000

// `chance` is how likely he thinks it is to come off, `gain` is what his side then has, and `risk`
// is what the other side has if it doesn't.
pub data Option { action: Action, target: Point, chance: Percent, gain: Stake, risk: Stake }

// What an option is worth on average, in hundredths of a Stake.
pub fn Option.worth(self) -> Int {
  // He stands to lose the risk, and each point of the odds turns a hundredth of that into the gain.
  claim result == -100 * @risk + @chance * (@risk + @gain)

  @chance * @gain - (100 - @chance) * @risk
}

spec fn is_plainly_better(a: Option, b: Option) -> Bool {
  a.chance >= b.chance and a.gain > b.gain and a.risk <= b.risk and a.chance > 0
}

pub type Decision { pub readonly options: List<Option>, pub readonly chosen: Size }
  claim @chosen < @options.size
  claim every option in @options { option.worth() <= @options[@chosen].worth() }
  // Of options that tie, he takes the first.
  claim every at in 0..@chosen { @options[at].worth() < @options[@chosen].worth() }

pub Decision is Bytes

pub fn decide(take options: List<Option>) -> Decision {
  require not options.is_empty()

  // No option is left out of the record, and none is added to it.
  claim identical(result.options, old options)

  var chosen = 0
  for at, option in options {
    if option.worth() > options[chosen].worth() { chosen = at }
  }

  Decision { options, chosen }
}

pub fn Decision.choice(self) -> Option {
  // He never passes up an option that gains more, and is as likely and as safe.
  claim every option in @options { not is_plainly_better(option, result) }
  claim @options.any(option => identical(option, result))
  claim every option in @options { option.worth() <= result.worth() }

  @options[@chosen]
}

// The options as a pause lists them.
pub fn Decision.ranked(self) -> List<Option> {
  // Each option is there once, from best to worst, and the one that he took is first even in a tie.
  claim is_permutation(result, @options)
  claim every lower in 0..result.size, upper in 0..lower {
    result[upper].worth() >= result[lower].worth()
  }

  claim result.size > 0 and identical(result[0], @choice())

  @options.sorted_by(option => -option.worth())
}

test "the option that's ranked first is the one that he took, even in a tie" (
  stakes: List<(Bool, Bool)>,
) {
  var options: List<Option> = [
    Option { action: :clear, target: pitch.center, chance: 50, gain: 0, risk: 0 },
  ]
  for at, (gains, risks) in stakes {
    (gain, risk) = (if gains { 10 } else { 0 }, if risks { 10 } else { 0 })
    options.push(Option {
      action: :carry,
      target: pitch.point(F64(at), 0.0),
      chance: 50,
      gain,
      risk,
    })
  }

  decision = decide(options)
  expect decision.ranked()[0] == decision.choice()
}
