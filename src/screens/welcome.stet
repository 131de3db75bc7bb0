// The first screen, where the user chooses a club.
import extra/tui { Frame }
import /src/clubs
import /src/league { ClubId }
import ./paint { Area, faint, heading, plain }

pub const keys = "↑↓ club  Enter take the job  q quit"

pub fn draw(edit frame: Frame, whole: Area, chosen: ClubId) {
  var area = whole.centered(72)
  for _ in 0..(whole.rows - 19) / 2 { area.skip_row() }
  area.write(edit frame, "T O U C H L I N E", heading)
  area.paragraph(
    edit frame,
    "Set the zones, choose what starts the press, and let them play. Eight clubs, fourteen rounds. Whose coach will you be?",
  )
  area.skip_row()
  area.write(edit frame, "  Club              Squad   Known for   Plays", faint)
  for id, club in clubs.all {
    stars = "★".repeat(max(club.level - 8, 0))
    line = "  {club.name.pad_end(18)}{stars.pad_end(8)}{club.forte.name.pad_end(12)}{club.favorite.title.pad_end(20)}"
    area.write(edit frame, line, if id == chosen { paint.selected } else { plain })
  }

  area.skip_row()
  club = clubs.all[chosen]
  area.paragraph(
    edit frame,
    "You'd replace {club.coach}. The squad is good at {club.forte.effect}, and {board_wish(chosen)}.",
  )
}

pub fn board_wish(club: ClubId) -> Text {
  match clubs.expected_place(club) {
    1 => "the board expects the title"
    place => "the board expects {paint.ordinal(place)} or better"
  }
}
