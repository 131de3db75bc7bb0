// What sets off a press. The play calls `cue` wherever a trigger happens.
part of engine

// If a new press has started, its trigger was switched on.
spec fn presses_as_told(before: Team, after: Team) -> Bool {
  press = after.press else return true
  before.press == press or before.tactic.triggers[Int(press.trigger)]
}

// Tells the side without the ball about something that it might press on.
fn Match.cue(edit self, trigger: Trigger, delay: Tick = 0) {
  side = @possession.other()
  if @teams[Int(side)].notice(trigger, @tick, delay) { @report(side, :press(trigger)) }
}
