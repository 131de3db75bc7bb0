// The user's saved plans, and the standing orders that call for them.
import bytes { Bytes }
import ./tactics { Tactic }

pub const max_plans = 6
pub const max_name_size = 16
pub const order_count = 4
pub const last_minute = 90

pub type Name = Text where is_name(it)

pub fn is_printable(letter: Char) -> Bool { letter is ' '..='~' }

fn is_name(text: Str) -> Bool {
  1 <= text.size <= max_name_size
    and text[0] != ' '
    and text[text.size - 1] != ' '
    and text.bytes.all(byte => is_printable(Char(byte)))
}

pub data Plan { name: Name, tactic: Tactic }

pub type Minute = Int where 1 <= it <= last_minute

pub table Scoreline | title: Str {
  any_score         | "at any score"
  level             | "if level"
  behind            | "if behind"
  ahead             | "if ahead"
  two_behind        | "if behind by two or more"
  two_ahead         | "if ahead by two or more"
}

pub data Order { from: Minute, score: Scoreline, plan: Name }

// `lead` is our goals less theirs.
fn Order.fits(self, minute: Int, lead: Int) -> Bool {
  minute >= @from and match @score {
    :any_score => true
    :level => lead == 0
    :behind => lead < 0
    :ahead => lead > 0
    :two_behind => lead <= -2
    :two_ahead => lead >= 2
  }
}

pub type OrderId = Int where 0 <= it < order_count

pub table Refusal | message: Str {
  full            | "The playbook is full. Replace a plan, or delete one."
  bad_name        | "A name has 1 to 16 plain letters, digits, signs or spaces."
  name_taken      | "Another plan has that name."
  in_use          | "A standing order names this plan, so it can't be deleted."
}

pub type Playbook {
  pub readonly plans: List<Plan> = [],
  pub readonly orders: [Order?; order_count] = [none; order_count],
}
  claim @plans.size <= max_plans
  // allow(slow-guard): there are at most six plans
  claim every later in 0..@plans.size, earlier in 0..later {
    @plans[earlier].name != @plans[later].name
  }
  // allow(slow-guard): there are four orders
  claim every slot in @orders {
    if slot is some(order) {
      any plan in @plans { plan.name == order.plan }
    }
  }

pub Playbook is Bytes

pub const empty = Playbook {}

pub fn Playbook.is_full(self) -> Bool { @plans.size >= max_plans }

pub fn Playbook.plan(self, name: Str) -> read Plan? {
  @plans.first_where(plan => plan.name == name)
}

// Saves a tactic as a new plan, under what was typed less its outer spaces.
pub fn Playbook.add(edit self, typed: Str, tactic: Tactic) {
  if @is_full() { fail Refusal.full }
  name = Name.of(typed.trim()) else fail Refusal.bad_name
  if @plan(name) is not none { fail Refusal.name_taken }
  @plans.push(Plan { name, tactic })
}

pub fn Playbook.replace(edit self, at: Size, tactic: Tactic) {
  require at < @plans.size

  @plans[at].tactic = tactic
}

pub fn Playbook.is_in_use(self, name: Str) -> Bool { @orders.any(order => order?.plan == name) }

pub fn Playbook.delete(edit self, at: Size) {
  require at < @plans.size

  if @is_in_use(@plans[at].name) { fail Refusal.in_use }
  _ = @plans.remove(at)
}

pub fn Playbook.set_order(edit self, id: OrderId, order: Order?) {
  require if order is some(given) { @plan(given.plan) is not none }

  @orders[id] = order
}

spec fn is_due(slot: Order?, minute: Int, lead: Int) -> Bool {
  order = slot else return false
  order.from <= minute and match order.score {
    :any_score => true
    :level => lead == 0
    :behind => lead <= -1
    :ahead => lead >= 1
    :two_behind => lead < -1
    :two_ahead => lead > 1
  }
}

// The plan of the first order that fits. If none does, the user's own tactic is called for.
pub fn Playbook.called_for(self, minute: Int, lead: Int) -> Name? {
  claim if result is some(name) {
    any id in 0..order_count {
      is_due(@orders[id], minute, lead)
        and @orders[id]?.plan == name
        and every earlier in 0..id { not is_due(@orders[earlier], minute, lead) }
    }
  } else {
    every id in 0..order_count { not is_due(@orders[id], minute, lead) }
  }

  for slot in @orders {
    if slot is some(order) and order.fits(minute, lead) { return order.plan }
  }

  none
}
