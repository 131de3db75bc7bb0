// Offside is judged as the ball is played, and given when such a man is the next to touch it.
part of engine

// By slot, who can't be the next to play the ball.
pub type Offside = [Bool; side_size]

const nobody_offside: Offside = [false; side_size]

// Who's offside if the player in this slot plays the ball now.
fn Match.offside_for(self, kicker: Slot) -> Offside {
  picture = @picture(@possession)
  line = picture.offside_line()
  fixed.filled_by(slot => slot != kicker and picture.us[slot].position.x > line)
}
