// The user's match: the scoreboard, the pitch and a line of commentary.
import extra/tui { Frame }
import /src/app { Playback }
import /src/engine/engine { Match, Side }
import /src/league { Fixture }
import /src/pitch
import ./arena
import ./commentary { club_name }
import ./options_panel
import ./paint { Area, ink }
import ./turf { Turf }

pub fn keys(game: Match, playback: Playback) -> Str {
  if game.is_over() { return "Enter results  c shade" }
  if playback.is_paused {
    return "Space play  n next  ↑↓ option  c shade  t tactics  s subs"
  }

  "Space pause  +/- speed  c shade  t tactics  s subs  x skip"
}

pub fn draw(
  edit frame: Frame,
  area: Area,
  game: Match,
  fixture: Fixture,
  us: Side,
  playback: Playback,
) {
  (header, rest) = area.split_at_row(1)
  (field, ticker) = rest.split_at_row(rest.rows - 1)
  draw_scoreboard(edit frame, header, game, fixture, us, playback)
  draw_ticker(edit frame, ticker.padded(), game, fixture, us)

  shows_options = playback.is_paused and not game.is_over()
  (grass, panel) =
    field.split_at_column(field.columns - if shows_options { options_panel.columns } else { 0 })
  var turf = Turf.new(grass)
  if playback.is_shaded { arena.shade_by_control(edit turf, game.picture(us)) }
  if game.play is :celebration(_) { turf.label(pitch.center, "  G O A L !  ", paint.selected) }
  arena.draw_players(edit turf, game, us)
  if shows_options {
    options_panel.draw(edit frame, panel, game, us, playback.option)
    if game.thought is some(thought) {
      options_panel.draw_lines(edit turf, thought, us, playback.option)
    }
  } else {
    arena.draw_trail(edit turf, game, us)
  }

  turf.draw(edit frame)
}

fn draw_scoreboard(
  edit frame: Frame,
  area: Area,
  game: Match,
  fixture: Fixture,
  us: Side,
  playback: Playback,
) {
  (ours, theirs) = (club_name(fixture, us), club_name(fixture, us.other()))
  arena.draw_score(
    edit frame,
    area.left + area.columns / 2,
    area.top,
    (ours, game.goals(us)),
    (theirs, game.goals(us.other())),
  )

  frame.put(
    area.left + 1,
    area.top,
    if game.is_over() { "Full time" } else { "{game.minute()}'" },
    paint.heading,
  )
  if not game.is_over() {
    pace = if playback.is_paused { "Paused" } else { playback.speed.title }
    frame.put(
      area.right() - pace.size - 1,
      area.top,
      pace,
      if playback.is_paused { paint.heading } else { paint.faint },
    )
  }
}

fn draw_ticker(edit frame: Frame, area: Area, game: Match, fixture: Fixture, us: Side) {
  (ours, theirs) = (game.team(us).tally, game.team(us.other()).tally)

  // A switch often comes with a goal or half time, so it takes the place of the figures.
  (aside, aside_style) = if commentary.latest_switch(game) is some(switch) {
    (commentary.announce(switch), paint.heading)
  } else {
    ("Shots {ours.shots}-{theirs.shots}  Ball {ours.share_of_ball(theirs)}%", paint.faint)
  }

  frame.put(area.right() - aside.size, area.top, aside, aside_style)

  var line = Area { ..area, columns: area.columns - aside.size - 1 }
  if commentary.latest(game.incidents, game.tick) is some(incident) {
    style =
      ink(if incident.side == us { paint.sky } else { paint.pink }, bold: incident.what.is_goal())
    line.write(edit frame, commentary.describe(game, fixture, incident), style)
  } else if game.tick < 60 {
    line.write(edit frame, "You're in blue, attacking to the right.")
  }
}
