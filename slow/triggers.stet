// Checks that switching triggers doesn't make a tactic that beats every style. It takes about seven
// minutes on four cores. Run it after any change to the simulation or to the styles.
import io
import /src/balance
import /src/styles { Style }
import /src/tactics { Trigger, trigger_count }

fn main() -> u8 {
  var unheld = 0
  for style in Style.all {
    // The 5-4-1 is the strongest style, and the nearest to failing, so it tries every set.
    most = if style is :low_block { trigger_count } else { 1 }
    for count in 1..=most {
      for tactic in balance.with_triggers_switched(style, count) {
        verdict = match balance.holder(tactic) {
          some((holder, record)) => "{record.won}-{record.lost} against the {holder.title}"
          none => {
            unheld += 1
            "BEATS EVERY STYLE"
          }
        }

        triggers = Trigger.all.filter(trigger => tactic.presses_on(trigger))
        io.write_stdout("{style.title}, pressing on {triggers}: {verdict}\n")
      }
    }
  }

  io.write_stdout("Switched tactics that beat every style: {unheld}\n")
  if unheld == 0 { 0 } else { 1 }
}
