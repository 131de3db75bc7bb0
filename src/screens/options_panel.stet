// What the player on the ball weighed, as a list and as lines on the pitch.
import extra/tui { Frame }
import /src/decision { Option }
import /src/engine/engine { Match, Side, Thought }
import /src/pitch { Point }
import /src/reach
import /src/squad
import ./paint { Area, Rgb, faint, figure, ink }
import ./turf { Turf }

pub const columns = 36

// How many of the best options have a line on the pitch, as well as the highlighted one.
const lines_drawn = 6

fn title(thought: Thought, option: Option, us: Side) -> Text {
  number = if option.action.receiver() is some(slot) {
    squad.shirt(thought.team_mates[slot])
  } else {
    0
  }

  match option.action {
    :to_feet(_) => "Pass to {number}"
    :into_space(_) => "Ahead of {number}"
    :lofted(_) => "Loft to {number}"
    :over_the_top(_) => "Over for {number}"
    :carry => "Carry {arrow(thought.seen_by(us, option.target - thought.from))}"
    :shoot => "Shoot"
    :clear => "Clear it"
  }
}

// Which way a step goes on the screen.
fn arrow(step: Point) -> Str {
  row = if step.y < -1.0 {
    ["↖", "↑", "↗"]
  } else if step.y > 1.0 {
    ["↙", "↓", "↘"]
  } else {
    ["←", "·", "→"]
  }

  row[if step.x < -1.0 { 0 } else if step.x > 1.0 { 2 } else { 1 }]
}

fn odds_color(option: Option) -> Rgb {
  if option.chance >= 75 {
    paint.mint
  } else if option.chance >= 40 {
    paint.rgb(240, 185, 120)
  } else {
    paint.pink
  }
}

// The option that he chose is in gold, the highlighted one in white, and the rest by their odds.
pub fn draw_lines(edit turf: Turf, thought: Thought, us: Side, highlighted: Int) {
  from = thought.seen_by(us, thought.from)
  for rank, option in reverse thought.decision.ranked() {
    if rank >= lines_drawn and rank != highlighted { continue }
    color = if rank == 0 {
      paint.gold
    } else if rank == highlighted {
      paint.white
    } else {
      odds_color(option)
    }

    target = thought.seen_by(us, option.target)
    turf.line(from, target, color)
    if rank == highlighted { turf.mark(target, "×", color) }
  }
}

pub fn draw(edit frame: Frame, whole: Area, game: Match, us: Side, highlighted: Int) {
  var area = whole.padded()
  thought = game.thought else return area.paragraph(
    edit frame,
    "Nobody has a choice to make yet. Press n to play on until somebody does.",
  )

  ranked = thought.decision.ranked()
  name = game.team(thought.side).players[thought.player].name
  who = ink(if thought.side == us { paint.sky } else { paint.pink }, bold: true)
  area.write(
    edit frame,
    "{squad.shirt(thought.player)} {name} weighed {ranked.size.with_noun("option", "options")}",
    who,
  )
  age = F64(game.tick - thought.tick) * reach.tick_seconds
  area.write(
    edit frame,
    if game.tick == thought.tick {
      "just now, and chose the first"
    } else {
      "{age.to_fixed(1)}s ago, and chose the first"
    },
    faint,
  )
  area.write(edit frame, "             Odds Gain Risk  Worth", faint)

  var (list, legend) = area.split_at_row(area.rows - 3)
  first = max(highlighted - list.rows + 1, 0)
  for rank, option in ranked {
    if rank < first { continue }
    worth = (F64(option.worth()) / 100.0).to_fixed(1).pad_start(7)
    line = "{title(thought, option, us).pad_end(13)}{figure(option.chance, 3)}%{figure(option.gain, 5)}{figure(option.risk, 5)}{worth}"
    list.write(
      edit frame,
      line,
      if rank == highlighted {
        paint.selected
      } else if rank == 0 {
        paint.heading
      } else {
        ink(odds_color(option))
      },
    )
  }

  legend.paragraph(
    edit frame,
    "Worth is the gain if it works, less the risk if it doesn't, as he judged them. A goal is 1000.",
    faint,
  )
}
