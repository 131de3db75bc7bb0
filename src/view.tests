// A Session runs the view with no terminal.

fn screen_at(size: (Int, Int)) -> Text {
  var session = ui.Session.new(size)
  session.render((edit provider) => with ui.View = edit provider { show() }).text()
}

test "a terminal that's too small is told what's needed" {
  expect screen_at((79, 24)).contains("needs 80 by 24")
  expect screen_at((80, 24)).contains("┌─")
}
