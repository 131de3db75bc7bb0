// The report on the user's last match, with the round's other results.
import extra/tui { Frame }
import /src/clubs
import /src/engine/engine { Switch }
import /src/league { ClubId, games_per_round }
import /src/season { Report, Season }
import /src/tally { Tally }
import ./arena
import ./paint { Area, faint, heading, ink, ordinal, plain }
import ./table_page

pub const keys = "Enter league table  m where the ball was lost"

// The round's results and the user's place, with their titles and the gaps above them.
const rows_below_switches = games_per_round + 4

// One side's figures, each with its title, its size for a bar, and its text.
fn figures(tally: Tally, other: Tally) -> List<(Str, F64, Text)> {
  share = tally.share_of_ball(other)
  accuracy = Int(tally.passes_completed) * 100 / max(Int(tally.passes), 1)
  presses = tally.presses.sum(count => Int(count))
  won = tally.presses_won.sum(count => Int(count))
  [
    ("Possession", F64(share), "{share}%"),
    ("Shots", F64(tally.shots), "{tally.shots}"),
    ("Expected goals", tally.expected_goals, tally.expected_goals.to_fixed(1)),
    ("Passes", F64(tally.passes), "{tally.passes} ({accuracy}%)"),
    ("Balls lost", F64(tally.losses.size), "{tally.losses.size}"),
    ("Presses won", F64(won), "{won} of {presses}"),
  ]
}

fn scorers(season: Season, report: Report, club: ClubId) -> Text {
  report.tally_of(club).goals
    .map(goal => {
      (his_club, note) = if goal.is_own_goal {
        (report.fixture.opponent_of(club), " og")
      } else {
        (club, "")
      }

      "{season.camps[his_club].players[goal.scorer].name} {goal.minute}'{note}"
    })
    .join(", ")
}

pub fn draw(edit frame: Frame, whole: Area, season: Season) {
  var area = whole.centered(70)
  for _ in 0..max((whole.rows - 21) / 3, 1) { area.skip_row() }
  reports = season.reports_of(season.user)
  report = reports.last()
    else return area.write(edit frame, "There'll be a report here after your first match.")

  (us, them) = (season.user, report.fixture.opponent_of(season.user))
  (scored, conceded) = report.score().seen_by(us)
  middle = area.left + area.columns / 2
  arena.draw_score(
    edit frame,
    middle,
    area.top,
    (clubs.all[us].name, scored),
    (clubs.all[them].name, conceded),
  )
  area.skip_row()

  (goals, rest) = area.split_at_row(3)
  var (ours, theirs) = goals.split_at_column(goals.columns / 2)
  (ours.left, ours.columns) = (ours.left + 6, ours.columns - 8)
  (theirs.left, theirs.columns) = (theirs.left + 5, theirs.columns - 5)
  ours.paragraph(edit frame, scorers(season, report, us), ink(paint.sky))
  theirs.paragraph(edit frame, scorers(season, report, them), ink(paint.pink))

  area = copy rest
  draw_figures(edit frame, edit area, report.tally_of(us), report.tally_of(them))
  draw_switches(edit frame, edit area, report.switches, area.rows - rows_below_switches)
  area.skip_row()
  table_page.draw_round(edit frame, edit area, season, season.rounds.size - 1)
  area.skip_row()
  area.write(edit frame, "    You're {ordinal(season.place_of(us))} in the league.", heading)
}

fn draw_figures(edit frame: Frame, edit area: Area, ours: Tally, theirs: Tally) {
  bar_width = 26
  their_figures = figures(theirs, ours)
  for at, (title, our_size, our_text) in figures(ours, theirs) {
    (_, their_size, their_text) = their_figures[at]
    share = if our_size + their_size > 0.0 { our_size / (our_size + their_size) } else { 0.5 }
    blocks = (share * F64(bar_width)).round().to_int_clamped(0, bar_width)
    (left, top) = (area.left + 30, area.top)
    area.write(edit frame, "    {title}", faint)
    frame.put(left - 1 - our_text.size, top, our_text, plain)
    frame.put(left, top, "■".repeat(blocks), ink(arena.our_color))
    frame.put(left + blocks, top, "■".repeat(bar_width - blocks), ink(arena.their_color))
    frame.put(left + bar_width + 1, top, their_text, plain)
  }
}

// Lists as many of the latest switches as fit in this many rows, with their title.
fn draw_switches(edit frame: Frame, edit area: Area, switches: [Switch], rows: Int) {
  texts =
    switches.map(switch => "{paint.figure(switch.minute, 2)}' {switch.plan else "own tactic"}  ")
  width = texts.map(text => text.size).max() else return
  across = (area.columns - 4) / width
  shown = texts.last_items(across * (rows - 1))
  cut = if shown.size < texts.size { ", the last {shown.size} of {texts.size}" } else { "" }
  area.write(edit frame, "    Switches{cut}", faint)
  for row in shown.chunks(across) {
    area.write(edit frame, "    " + row.map(text => text.pad_end(width)).join(""), ink(paint.sky))
  }
}
