const average = Player { name: "Average", position: :midfielder, ratings: [11; 8] }

// Slot 1 has the ball, and the other players who matter are listed. The rest stand in a far corner.
fn scene(ball: Point, mates: [Point], opponents: [Point]) -> Picture {
  var picture = Picture {
    us: [Body { position: point(-52.0, 33.0) }; side_size],
    them: [Body { position: point(-52.0, -33.0) }; side_size],
    ball,
  }

  picture.us[1].position = ball
  picture.them[0].position = point(51.0, 0.0)
  for at, spot in mates { picture.us[2 + at].position = spot }
  for at, spot in opponents { picture.them[1 + at].position = spot }
  picture
}

fn weighed(picture: Picture, allowance: Allowance = :open_play) -> Decision {
  var rng = random.new(1)
  Situation { picture, slot: 1, player: average, passing: :mixed, allowance }.weigh(edit rng)
}

fn option_for(picture: Picture, action: Action) -> Option? {
  weighed(picture).options.first_where(option => option.action == action)
}

const back_line = [point(35.0, -8.0), point(35.0, 0.0), point(35.0, 8.0)]

test "a defender in the lane spoils a pass along the ground, and not one over his head" {
  mates = [point(22.0, 0.0)]
  open = scene(pitch.center, mates, back_line)
  blocked = scene(pitch.center, mates, back_line + [point(10.0, 0.5)])
  expect option_for(open, :to_feet(2)) is some(pass) and pass.chance > 90
  expect option_for(blocked, :to_feet(2)) is some(pass) and pass.chance < 30
  expect option_for(blocked, :lofted(2)) is some(pass) and pass.chance >= 70
}

test "of two team-mates who are as far forward, he picks the one who's free" {
  side = each(-1.0, 1.0)
  mates = [point(15.0, 12.0 * side), point(15.0, -12.0 * side)]
  picture = scene(pitch.center, mates, back_line + [point(14.0, 11.0 * side)])
  expect weighed(picture).choice().action.receiver() == 3
}

test "of two team-mates who are free, the one further forward gains more" {
  picture = scene(pitch.center, [point(15.0, 10.0), point(-15.0, 10.0)], back_line)
  expect option_for(picture, :to_feet(2)) is some(ahead)
    and option_for(picture, :to_feet(3)) is some(behind)
    and ahead.gain > behind.gain
}

test "a team-mate who's well offside is an option only at a throw-in" {
  picture = scene(point(25.0, 20.0), [point(40.0, 15.0)], back_line)
  expect weighed(picture).options.all(option => option.action.receiver() != 2)
  expect weighed(picture, :throw).options.any(option => option.action.receiver() == 2)
}

test "he shoots from close in, but squares it from a tight angle" {
  expect weighed(scene(point(47.0, 0.0), [], [])).choice().action is :shoot
  expect weighed(scene(point(50.0, 14.0), [point(45.0, 0.0)], [])).choice().action.receiver() == 2
}
