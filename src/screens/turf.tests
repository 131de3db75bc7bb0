fn picture(columns: Int, rows: Int, decorate: fn(edit Turf)) -> List<Text> {
  var frame = Frame.new((columns, rows))
  var turf = Turf.new(paint.whole(frame))
  decorate(edit turf)
  turf.draw(edit frame)
  frame.text().lines().map(line => "{line}")
}

test "the pitch fills its area, whatever the size" {
  (columns, rows) = each((50, 19), (80, 21), (200, 57))
  lines = picture(columns, rows, (edit _turf) => {})
  expect lines[0].starts_with(" ┌─") and lines[0].char_count() == columns - 1
  expect lines[rows - 1].ends_with("─┘")
}

test "two players on one spot can both be seen" {
  lines = picture(80, 21, (edit turf) => {
    turf.label(point(20.0, 0.0), "10", paint.plain)
    turf.label(point(20.0, 0.0), "17", paint.plain)
  })

  expect lines[10].contains("1017")
}

test "a ball that has left the pitch is drawn at its edge" {
  lines = picture(80, 21, (edit turf) => turf.place_ball(point(70.0, -50.0), '●'))
  expect lines[0].ends_with("┐●")
}

test "a ball by the goal is drawn on its own side of the line and of the post" {
  (spot, row, drawn) = each(
    (point(-52.4, 0.0), 10, "││●"),
    (point(-52.6, 0.0), 10, "●│"),
    (point(-52.6, 3.7), 12, " ●"),
    (point(-52.6, -3.7), 8, " ●"),
  )
  expect picture(80, 21, (edit turf) => turf.place_ball(spot, '●'))[row].starts_with(drawn)
}

test "with no room left, a mark covers a shirt number and not the ball" {
  lines = picture(80, 21, (edit turf) => {
    turf.place_ball(point(20.0, 0.0), '●')
    for _ in 0..22 { turf.label(point(20.0, 0.0), "10", paint.plain) }
    for _ in 0..3 { turf.mark(point(20.0, 0.0), "×", paint.white) }
  })

  expect lines[10].contains("●×")
}
