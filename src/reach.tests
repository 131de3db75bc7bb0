import ./pitch { point }

test "the estimate of a run's time is close to what the run takes" {
  start = Body { position: pitch.center, velocity: point(each(-6.0, 0.0, 6.0), each(0.0, 3.0)) }
  spot = point(each(8.0, 20.0, 45.0), 0.0)
  var body = copy start, seconds = 0.0
  while distance(body.position, spot) > leg {
    body.run(spot, 1.0)
    seconds += tick_seconds
  }

  expect (seconds - start.time_to_reach(spot)).abs() < 0.4
}

test "a player who's already running beats a nearer one who's going the wrong way" {
  spot = point(20.0, 0.0)
  runner = Body { position: pitch.center, velocity: point(6.0, 0.0) }
  turner = Body { position: point(3.0, 0.0), velocity: point(-4.0, 0.0) }
  expect runner.time_to_reach(spot) < turner.time_to_reach(spot)
}

test "the offside line is the second last opponent, the ball or halfway" {
  far_back = [Body { position: point(-5.0, 0.0) }; side_size]
  var picture = Picture { us: far_back, them: far_back, ball: point(-20.0, 0.0) }
  picture.them[0].position.x = 50.0
  expect picture.offside_line() == 0.0

  picture.them[4].position.x = 30.0
  expect picture.offside_line() == 30.0

  picture.ball.x = 40.0
  expect picture.offside_line() == 40.0
}

test "a rolled ball takes as long as its average speed says" {
  kick = rolled(pitch.center, point(20.0, 0.0), 8.0)
  expect kick.time_to_cover(20.0).is_near(20.0 / ((kick.speed + 8.0) / 2.0), 0.000001)
}
