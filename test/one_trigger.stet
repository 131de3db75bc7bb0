// Checks the two single switches of a trigger that come nearest to beating every style.
// slow/triggers.stet tries the rest. It's a script because a test would take minutes over this.
import /src/balance { holder }
import /src/styles { Style }
import /src/tactics { Trigger }

fn is_held(trigger: Trigger) -> Bool {
  var tactic = Style.low_block.tactic()
  tactic.toggle(trigger)
  (style, record) = holder(tactic) else {
    Console.print("The 5-4-1 with {trigger.name} beats every style")
    return false
  }

  Console.print(
    "The 5-4-1 with {trigger.name} goes {record.won}-{record.lost} against the {style.title}"
  )
  true
}

fn main() -> u8 {
  verdicts = [Trigger.back_pass, :poor_touch].map(trigger => is_held(trigger))
  if verdicts.has(false) { 1 } else { 0 }
}
