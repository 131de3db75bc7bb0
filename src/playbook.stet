// The user's saved plans, and the standing orders that call for them.
import bytes { Bytes }
import ./tactics { Tactic }

pub const max_plans = 6
pub const max_name_size = 16

pub type Name = Text where is_name(it)

pub fn is_printable(letter: Char) -> Bool { letter is ' '..='~' }

fn is_name(text: Str) -> Bool {
  1 <= text.size <= max_name_size
    and text[0] != ' '
    and text[text.size - 1] != ' '
    and text.bytes.all(byte => is_printable(Char(byte)))
}

pub data Plan { name: Name, tactic: Tactic }

pub table Refusal | message: Str {
  full            | "The playbook is full. Replace a plan, or delete one."
  bad_name        | "A name has 1 to 16 plain letters, digits, signs or spaces."
  name_taken      | "Another plan has that name."
}

pub type Playbook { pub readonly plans: List<Plan> = [] }
  claim @plans.size <= max_plans
  // allow(slow-guard): there are at most six plans
  claim every later in 0..@plans.size, earlier in 0..later {
    @plans[earlier].name != @plans[later].name
  }

pub Playbook is Bytes

pub const empty = Playbook {}

pub fn Playbook.is_full(self) -> Bool { @plans.size >= max_plans }

pub fn Playbook.plan(self, name: Str) -> read Plan? {
  @plans.first_where(plan => plan.name == name)
}

// Saves a tactic as a new plan, under what was typed less its outer spaces.
pub fn Playbook.add(edit self, typed: Str, tactic: Tactic) {
  if @is_full() { fail Refusal.full }
  name = Name.of(typed.trim()) else fail Refusal.bad_name
  if @plan(name) is not none { fail Refusal.name_taken }
  @plans.push(Plan { name, tactic })
}

pub fn Playbook.replace(edit self, at: Size, tactic: Tactic) {
  require at < @plans.size

  @plans[at].tactic = tactic
}

pub fn Playbook.delete(edit self, at: Size) {
  require at < @plans.size

  _ = @plans.remove(at)
}
