// Which shots the keeper can get to.
part of engine

// How far from the keeper a save can be, in meters.
const keeper_reach = 3.0

// Where the keeper would meet a shot on its way to `aim`, if he can get there in time and in his
// box.
fn Match.keeper_meets(self, aim: Point) -> Point? {
  var body = copy @runner(@possession.other(), keeper).body
  spot = pitch.nearest_on_path(@ball, aim, body.heading_for())
  if not pitch.is_in_box(@possession.view(spot)) { return none }
  ticks = (distance(@ball, spot) / (shot_speed * tick_seconds)).ceil().to_int_clamped(1, 100)
  for _ in 0..ticks { body.run(spot, movement.sprint) }
  if distance(body.position, spot) <= keeper_reach { spot } else { none }
}
