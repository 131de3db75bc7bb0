// The squad: abilities, tired legs, and who's playing.
import extra/tui { Frame }
import /src/roster { Roster }
import /src/season { Season }
import /src/selection
import /src/squad { Ability, Percent, PlayerId, Rating }
import /src/tactics
import ./paint { Area, Rgb, faint, figure, heading, ink, plain }

pub fn keys(season: Season, cursor: Roster) -> Text {
  if cursor.held is not none { return "↑↓ player  Enter change places with him  u let go" }
  assistant = "a assistant's subs: {if season.has_assistant { "on" } else { "off" }}"
  if season.live is none {
    "Enter swap  p pick for me  u undo  {assistant}"
  } else {
    "Enter substitute  u undo  {assistant}  k match"
  }
}

// Where a player stands in the team, such as "DF left".
fn role(season: Season, player: PlayerId) -> Text {
  slot = season.eleven().slot_of(player) else {
    has_come_off =
      season.live is some(game) and game.team(season.user_side()).sheet.withdrawn.has(player)
    return if has_come_off { "came off" } else { "bench" }
  }

  lane = season.tactic().zone(:without_ball, slot).lane
  flank = if lane <= 2 { " left" } else if lane >= 6 { " right" } else { "" }
  "{selection.position_for(season.tactic(), slot).short}{flank}"
}

fn rating_color(rating: Rating) -> Rgb {
  if rating >= 15 { paint.mint } else if rating >= 10 { paint.white } else { paint.gray }
}

fn legs_color(fitness: Percent) -> Rgb {
  if fitness >= 80 { paint.mint } else if fitness >= 60 { paint.gold } else { paint.pink }
}

pub fn draw(edit frame: Frame, whole: Area, season: Season, cursor: Roster) {
  var area = whole.centered(78)
  for _ in 0..(whole.rows - 22) / 3 { area.skip_row() }
  area.write(
    edit frame,
    "  Role     No Name     Is {Ability.all.map(ability => ability.short).join(" ")}  Legs          Goals",
    faint,
  )

  goals = season.goals_by_player(season.user)
  for row, id in roster.rows(season) {
    if row == tactics.side_size { area.skip_row() }
    player = season.camps[season.user].players[id]
    fitness = season.fitness(id)
    (left, top) = (area.left, area.top)
    pointer = if cursor.held == id { "⇄" } else { " " }
    name = "{pointer} {role(season, id).pad_end(9)}{figure(squad.shirt(id), 2)} {player.name.pad_end(9)}{player.position.short}"
    area.write(
      edit frame,
      name,
      if row == cursor.row { paint.selected } else if cursor.held == id { heading } else { plain },
    )

    for at, rating in player.ratings {
      frame.put(left + 25 + 4 * at, top, figure(rating, 4), ink(rating_color(rating)))
    }

    blocks = (fitness + 5) / 10
    bar = "■".repeat(blocks) + "·".repeat(10 - blocks)
    frame.put(left + 59, top, "{bar}{figure(fitness, 4)}%", ink(legs_color(fitness)))
    if goals[id] > 0 { frame.put(left + 75, top, figure(goals[id], 3), plain) }
  }

  area.skip_row()
  if not cursor.notice.is_empty() {
    area.write(edit frame, cursor.notice, ink(paint.pink, bold: true))
  } else if season.live is some(game) {
    left = game.team(season.user_side()).sheet.substitutions_left()
    area.write(
      edit frame,
      "You have {left.with_noun("substitution", "substitutions")} left. Swapping two players on the pitch is free.",
      heading,
    )
  } else {
    area.write(
      edit frame,
      "Tired players are slower and lose more duels. A week off revives them.",
      faint,
    )
  }
}
