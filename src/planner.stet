// The Playbook page: which row the user is pointing at, and what each key does to the playbook.
import extra/tui { Key }
import ./keys { cycle, horizontal, vertical }
import ./playbook {
  Minute, Order, OrderId, Plan, Playbook, Refusal, Scoreline, last_minute, max_name_size,
  order_count,
}
import ./tactics { Phase, Tactic }

// What can be changed in an order.
pub type Part = minute | score | plan

pub data Planner {
  // The rows are the plans, and then the orders.
  row: Size = 0,
  part: Part = :minute,
  phase: Phase = :with_ball,

  // Whether the last key was the first digit of a minute.
  has_digit: Bool = false,

  // The name of a new plan, while it's being typed.
  typed: Text? = none,
  notice: Text = "",
}

pub fn Planner.plan(self, book: Playbook) -> read Plan? { book.plans.get(@row) }

pub fn Planner.order_id(self, book: Playbook) -> OrderId? { OrderId.of(@row - book.plans.size) }

// Any key takes a notice away, and any but a digit ends a minute that's being typed.
pub fn Planner.forget(edit self, key: Key) {
  @notice.clear()
  if key is not :char('0'..='9') { @has_digit = false }
}

pub fn Planner.press(edit self, key: Key, edit book: Playbook) {
  match key {
    :up | :down => @row = cycle(@row, vertical(key), book.plans.size + order_count)
    :char('b') => @phase = @phase.other()
    :char('a') => if book.is_full() { @notice = Refusal.full.message } else { @typed = "" }
    else => if @order_id(book) is some(id) {
      // allow(slow-guard): there are at most six plans
      book.set_order(id, @order_after(key, book.orders[id], book.plans))
    }
  }
}

fn Planner.order_after(edit self, key: Key, before: Order?, plans: [Plan]) -> Order? {
  var order = before else return if key is :enter { @new_order(plans) } else { none }
  match key {
    :char('d') => return none
    :left | :right => @part = Part.all[cycle(Int(@part), horizontal(key), Part.all.size)]
    :char('+' | '=') => turn(edit order, @part, 1, plans)
    :char('-') => turn(edit order, @part, -1, plans)
    :char(letter) if letter.to_digit(10) is some(digit) => @type_minute(edit order, digit)
    else => {}
  }

  order
}

fn Planner.new_order(edit self, plans: [Plan]) -> Order? {
  first = plans.first() else {
    @notice = "An order has to name a plan, so press a to save one first."
    return none
  }

  @part = :minute
  Order { from: 60, score: :behind, plan: first.name }
}

// Steps one part of an order through its choices.
fn turn(edit order: Order, part: Part, step: Int, plans: [Plan]) {
  match part {
    :minute => order.from = 1 + cycle(order.from - 1, step, last_minute)
    :score => order.score = Scoreline.all[cycle(Int(order.score), step, Scoreline.all.size)]
    :plan => {
      at = plans.find_where(plan => plan.name == order.plan) else panic("an order names a plan")
      order.plan = plans[cycle(at, step, plans.size)].name
    }
  }
}

fn Planner.type_minute(edit self, edit order: Order, digit: Int) {
  number = if @has_digit { order.from * 10 + digit } else { digit }
  (@part, @has_digit) = (:minute, not @has_digit and digit > 0)
  order.from = Minute.of(number) else return @notice.add("The minute is from 1 to {last_minute}.")
}

// Takes a key of a new plan's name. Enter saves the tactic under it.
pub fn Planner.type_name(edit self, key: Key, edit book: Playbook, tactic: Tactic) {
  edit name = @typed else return
  match key {
    :escape => @typed = none
    :backspace => _ = name.pop()
    :enter => {
      book.add(name, tactic) catch refusal { return @notice.add(refusal.message) }
      (@typed, @row) = (none, book.plans.size - 1)
    }
    // An outer space would be dropped, so it doesn't count toward the limit.
    :char(' ') if name.is_empty() or name.size >= max_name_size => {}
    :char(letter) => if playbook.is_printable(letter) and name.size < max_name_size {
      name.push_char(letter)
    } else {
      @notice = Refusal.bad_name.message
    }
    else => {}
  }
}

pub fn Planner.delete_plan(edit self, edit book: Playbook) {
  book.delete(@row) catch refusal { return @notice.add(refusal.message) }
  if @row == book.plans.size and @row > 0 { @row -= 1 }
}
