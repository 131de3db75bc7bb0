// The pitch during a match, with the user's side attacking to the right.
import extra/tui { Frame, Style }
import /src/engine/engine { Match, Side }
import /src/pitch
import /src/reach { Picture, ramp }
import /src/squad
import /src/tactics
import ./paint { Rgb, ink, rgb }
import ./turf { Turf }

// The user always plays in blue, and the opponents in red, so that they never clash.
pub const our_color = rgb(40, 110, 235)
pub const their_color = rgb(215, 35, 35)

// Ours are in reverse video, which tells the sides apart on a terminal with no colors too.
pub fn our_shirt(color: Rgb = our_color, number: Rgb = paint.white) -> Style {
  Style { ..ink(color, number, bold: true), reverse: true }
}

pub const their_shirt = ink(paint.white, their_color, bold: true)

pub fn shirt_number(player: squad.PlayerId) -> Text { "{squad.shirt(player)}".pad_start(2) }

// The user's club is always on the left, where its goal is. Each side is a name and its goals.
pub fn draw_score(edit frame: Frame, middle: Int, row: Int, us: (Str, Int), them: (Str, Int)) {
  frame.put(middle - 7 - us.0.size, row, " {us.0} ", our_shirt())
  frame.put(middle - 4, row, "{paint.figure(us.1, 2)} - {them.1}", paint.heading)
  frame.put(middle + 4, row, " {them.0} ", their_shirt)
}

// The color of a spot that one of us would reach this many seconds before any of them.
pub fn control_color(head_start: F64) -> Rgb {
  (barely, clearly) = if head_start > 0.0 {
    (rgb(10, 80, 95), rgb(10, 55, 140))
  } else {
    (rgb(100, 70, 20), rgb(130, 15, 20))
  }

  barely.mix(clearly, ramp(head_start.abs(), 0.0, 1.2))
}

pub fn shade_by_control(edit turf: Turf, picture: Picture) {
  turf.shade((spot, _) => control_color(picture.head_start(spot)))
}

// The numbers of a side that's pressing light up.
pub fn draw_players(edit turf: Turf, game: Match, us: Side) {
  picture = game.picture(us)
  turf.place_ball(picture.ball, if game.is_ball_in_air() { '○' } else { '●' })
  for side in [game.possession, game.possession.other()] {
    team = game.team(side)
    number = if team.is_pressing(game.tick) { paint.gold } else { paint.white }
    style = if side == us {
      our_shirt(our_color, number)
    } else {
      ink(number, their_color, bold: true)
    }

    // A number moves aside for those that are drawn before it, so the order mustn't go by role.
    bodies = if side == us { picture.us } else { picture.them }
    men = List.filled_by(tactics.side_size, slot => (bodies[slot].position, team.id_at(slot)))
    for (spot, player) in men.sorted_by(((at, id)) => (at.x, at.y, id)) {
      turf.label(spot, shirt_number(player), style)
    }
  }
}

// A short trail shows which way a loose ball is going.
pub fn draw_trail(edit turf: Turf, game: Match, us: Side) {
  if game.play is :loose(_) | :shot(_)
      and game.thought is some(thought)
      and thought.side == game.possession {
    ball = us.view(game.ball)
    turf.line(pitch.toward(ball, thought.seen_by(us, thought.from), 9.0), ball, paint.white)
  }
}
