// The tactics board: which zone the user is holding, and what each key does to the tactic.
import extra/tui { Key }
import ./keys { cycle, horizontal, vertical }
import ./styles { Style }
import ./tactics { Freedom, Phase, Slot, Tactic, Trigger, Zone, side_size }

pub data Board {
  slot: Slot = 9,
  phase: Phase = :with_ball,
  moves_whole_team: Bool = false,

  // The tactic before each change since the last match or switch, for undo.
  history: List<Tactic> = [],

  // How many switches the match had had when that history was made.
  switch_count: Size = 0,
}

// Once a standing order has put another tactic on the board, earlier changes can't be undone.
pub fn Board.catch_up(edit self, switch_count: Size) {
  if switch_count != @switch_count { (@history, @switch_count) = ([], switch_count) }
}

pub fn Board.holds(self, slot: Slot) -> Bool {
  if @moves_whole_team { slot != tactics.keeper } else { slot == @slot }
}

// Returns the tactic as it is after the key.
pub fn Board.press(edit self, key: Key, before: Tactic) -> Tactic {
  // Only a whole new tactic, from f or u, reaches a zone that isn't lit on the board.
  claim key is :char('f' | 'u') or every slot in 0..side_size {
    result.zone(@phase.other(), slot) == before.zone(@phase.other(), slot)
      and (@holds(slot) or result.zone(@phase, slot) == before.zone(@phase, slot))
  }

  // z leaves all that are lit one size: the next if they had one, and otherwise tight.
  claim if key == :char('z') {
    every slot in 0..side_size {
      was = before.zone(@phase, slot)
      differ = any other in 0..side_size {
        @holds(other) and before.zone(@phase, other).freedom != was.freedom
      }

      freedom: Freedom = if differ or was.freedom is :free {
        :tight
      } else if was.freedom is :tight {
        :normal
      } else {
        :free
      }

      not @holds(slot) or result.zone(@phase, slot) == Zone { ..was, freedom }
    }
  }

  var tactic = copy before
  match key {
    :char('u') => return @history.pop() else before
    :tab | :char('.') => @select(1)
    :char(',') => @select(-1)
    :char('a') => @moves_whole_team = not @moves_whole_team
    :char('b') => @phase = @phase.other()
    :up | :down | :left | :right => if @moves_whole_team {
      tactic.move_team(@phase, horizontal(key), vertical(key))
    } else {
      tactic.move_zone(@phase, @slot, horizontal(key), vertical(key))
    }
    :char('z') => if @moves_whole_team {
      tactic.cycle_team_freedom(@phase)
    } else {
      tactic.cycle_freedom(@phase, @slot)
    }
    :char('p') => tactic.cycle_passing()
    :char('f') => tactic = (styles.exactly(before)?.next() else Style.all[0]).tactic()
    :char(digit) if digit is '1'..='5' => tactic.toggle(Trigger.all[Int(digit) - Int('1')])
    else => {}
  }

  @note_change(before, tactic)
  tactic
}

pub fn Board.note_change(edit self, before: Tactic, after: Tactic) {
  if after != before { @history.push(before) }
}

fn Board.select(edit self, step: Int) {
  @slot = cycle(@slot, step, side_size)
  @moves_whole_team = false
}
