// Maps of where possession was lost and won.
import extra/tui { Frame }
import /src/loss_map { Scope, Third }
import /src/pitch
import /src/reach { ramp }
import /src/season { Season }
import /src/tally { Loss, Mistake }
import ./paint { Area, faint, figure, heading, plain }
import ./turf { Turf }

pub const keys = "←→ another map"

const panel_columns = 26

// How far a loss warms the grass around it, in meters.
const glow = 11.0

// With more losses than this, their marks would hide the heat.
const max_marks = 120

table symbol(mistake: Mistake) -> Str {
  :bad_pass   => "×"
  :tackled    => "■"
  :poor_touch => "○"
}

fn heat_at(losses: [Loss], spot: pitch.Point) -> F64 {
  losses.sum(loss => max(1.0 - (loss.spot() - spot).length_squared() / (glow * glow), 0.0))
}

fn draw_map(edit frame: Frame, area: Area, losses: [Loss]) {
  var turf = Turf.new(area)
  hottest = losses.map(loss => heat_at(losses, loss.spot())).max() else 1.0
  turf.shade((spot, grass) => {
    heat = heat_at(losses, spot) / max(hottest, 3.0)
    grass
      .mix(paint.rgb(165, 140, 10), ramp(heat, 0.0, 0.6))
      .mix(paint.rgb(200, 40, 15), ramp(heat, 0.5, 1.0))
  })

  if losses.size <= max_marks {
    for loss in losses { turf.mark(loss.spot(), symbol(loss.mistake), paint.white) }
  }

  turf.draw(edit frame)
}

pub fn draw(edit frame: Frame, whole: Area, season: Season, scope: Scope) {
  losses = loss_map.losses(season, scope)
  (field, panel) = whole.split_at_column(whole.columns - panel_columns)
  draw_map(edit frame, field, losses)

  var area = panel.padded()
  for each in Scope.all {
    area.write(edit frame, each.title, if each == scope { paint.selected } else { faint })
  }

  area.skip_row()
  if losses.is_empty() {
    return area.paragraph(edit frame, "Nothing to map yet. Play some soccer first.")
  }

  area.write(edit frame, "{figure(losses.size, 4)} in all", heading)
  for third in Third.all {
    area.write(
      edit frame,
      "{figure(losses.count(loss => loss_map.third_of(loss) == third), 4)} {third.title}",
      plain,
    )
  }

  area.skip_row()
  for mistake in Mistake.all {
    area.write(
      edit frame,
      "{figure(losses.count(loss => loss.mistake == mistake), 4)} {symbol(mistake)} {mistake.title}",
      plain,
    )
  }

  area.skip_row()
  span = if scope is :season_lost | :season_won {
    ""
  } else if season.live is none {
    "This is your last match. "
  } else {
    "This is the match so far. "
  }

  area.paragraph(edit frame, "{span}You attack to the right.", faint)
}
