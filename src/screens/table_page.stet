// The league table, and one round's fixtures.
import extra/tui { Frame }
import /src/clubs
import /src/league { ClubId, Round, games_per_round, round_count }
import /src/season { Season }
import ./paint { Area, faint, figure, heading, ink, ordinal, plain }
import ./welcome

const ours = ink(paint.sky, bold: true)

pub fn keys(season: Season) -> Str {
  if season.round() is none {
    "←→ round  N new season"
  } else {
    "Enter watch the match  x skip it  ←→ round"
  }
}

// A club's last five results, with the latest at the end.
pub fn form(season: Season, club: ClubId) -> Text {
  season.reports_of(club)
    .last_items(5)
    .map(report => {
      (scored, conceded) = report.score().seen_by(club)
      if scored > conceded { "W" } else if scored == conceded { "D" } else { "L" }
    })
    .join("")
}

pub fn draw(edit frame: Frame, whole: Area, season: Season, round: Round) {
  var area = whole.centered(70)
  for _ in 0..max((whole.rows - 21) / 3, 1) { area.skip_row() }
  draw_table(edit frame, edit area, season)
  area.skip_row()
  draw_round(edit frame, edit area, season, round)
  area.skip_row()
  area.paragraph(edit frame, outlook(season), heading)
}

fn draw_table(edit frame: Frame, edit area: Area, season: Season) {
  area.write(
    edit frame,
    "    Club                 P   W   D   L  For  Ag.  Diff  Pts   Form",
    faint,
  )
  for at, row in season.standings() {
    record = [row.played(), row.won, row.drawn, row.lost].map(count => figure(count, 4)).join("")
    goals = figure(row.scored, 5) + figure(row.conceded, 5) + figure(row.goal_difference(), 6)
    line = "{figure(at + 1, 2)}  {clubs.all[row.club].name.pad_end(18)}{record}{goals}{figure(row.points(), 5)}"
    for offset, letter in form(season, row.club).char_list() {
      color = match letter {
        'W' => paint.mint
        'L' => paint.pink
        else => paint.gray
      }

      frame.put(area.left + line.size + 3 + offset, area.top, "{letter}", ink(color))
    }

    area.write(edit frame, line, if row.club == season.user { ours } else { plain })
  }
}

pub fn draw_round(edit frame: Frame, edit area: Area, season: Season, round: Round) {
  area.write(edit frame, "    Round {round + 1} of {round_count}", faint)
  for game in 0..games_per_round {
    fixture = league.fixture(round, game)
    middle = if season.rounds.get(round) is some(reports) {
      score = reports[game].score()
      "{figure(score.home_goals, 2)} - {"{score.away_goals}".pad_end(2)}"
    } else {
      "   v   "
    }

    line = "{clubs.all[fixture.home].name.pad_start(19)} {middle} {clubs.all[fixture.away].name}"
    area.write(edit frame, line, if fixture.involves(season.user) { ours } else { plain })
  }
}

fn outlook(season: Season) -> Text {
  fixture = season.next_fixture() else return verdict(season)
  opponent = clubs.all[fixture.opponent_of(season.user)].name
  venue = if fixture.home == season.user { "at home to" } else { "away to" }
  stage = if season.live is none { "Next, you're" } else { "You're playing" }
  "{stage} {venue} {opponent}. This season, {welcome.board_wish(season.user)}."
}

fn verdict(season: Season) -> Text {
  place = season.place_of(season.user)
  if place == 1 {
    return "Champions! They'll be talking about this team for years."
  }

  champions = clubs.all[season.standings()[0].club].name
  margin = clubs.expected_place(season.user) - place
  mood = if margin > 0 { "delighted" } else if margin == 0 { "satisfied" } else { "not impressed" }
  "{champions} are champions. You finished {ordinal(place)}, and the board is {mood}."
}
