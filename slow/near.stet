// Checks that every tactic near a ready-made style is held by some style. It takes about ten
// minutes on four cores. Run it after any change to the simulation or to the styles.
import io
import /src/balance
import /src/styles { Style }

fn main() -> u8 {
  var unheld = 0
  for near in Style.all.flat_map(style => balance.all_near(style)) {
    verdict = match balance.holder(near.tactic()) {
      some((style, record)) => "{record.won}-{record.lost} against the {style.title}"
      none => {
        unheld += 1
        "BEATS EVERY STYLE"
      }
    }

    steps = "{near.with_ball} with the ball, {near.without_ball} without"
    io.write_stdout("{near.style.title}, {near.passing.name}, {steps}: {verdict}\n")
  }

  io.write_stdout("Near tactics that beat every style: {unheld}\n")
  if unheld == 0 { 0 } else { 1 }
}
