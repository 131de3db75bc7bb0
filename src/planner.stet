// The Playbook page: which row the user is pointing at, and what each key does to the playbook.
import extra/tui { Key }
import ./keys { cycle, vertical }
import ./playbook { Plan, Playbook, Refusal, max_name_size }
import ./tactics { Phase, Tactic }

pub data Planner {
  row: Size = 0,
  phase: Phase = :with_ball,

  // The name of a new plan, while it's being typed.
  typed: Text? = none,
  notice: Text = "",
}

pub fn Planner.plan(self, book: Playbook) -> read Plan? { book.plans.get(@row) }

pub fn Planner.press(edit self, key: Key, book: Playbook) {
  match key {
    :up | :down => if not book.plans.is_empty() {
      @row = cycle(@row, vertical(key), book.plans.size)
    }
    :char('b') => @phase = @phase.other()
    :char('a') => if book.is_full() { @notice = Refusal.full.message } else { @typed = "" }
    else => {}
  }
}

// Takes a key of a new plan's name. Enter saves the tactic under it.
pub fn Planner.type_name(edit self, key: Key, edit book: Playbook, tactic: Tactic) {
  edit name = @typed else return
  match key {
    :escape => @typed = none
    :backspace => _ = name.pop()
    :enter => {
      book.add(name, tactic) catch refusal { return @notice.add(refusal.message) }
      (@typed, @row) = (none, book.plans.size - 1)
    }
    // An outer space would be dropped, so it doesn't count toward the limit.
    :char(' ') if name.is_empty() or name.size >= max_name_size => {}
    :char(letter) => if playbook.is_printable(letter) and name.size < max_name_size {
      name.push_char(letter)
    } else {
      @notice = Refusal.bad_name.message
    }
    else => {}
  }
}

pub fn Planner.delete_plan(edit self, edit book: Playbook) {
  book.delete(@row) catch refusal { return @notice.add(refusal.message) }
  if @row == book.plans.size and @row > 0 { @row -= 1 }
}
