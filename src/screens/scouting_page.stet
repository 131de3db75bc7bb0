// The scout's notes on a rival, beside the shape that it's training in, or playing in against us.
import extra/tui { Frame }
import /src/clubs
import /src/league { ClubId }
import /src/scouting
import /src/season { Season }
import /src/tactics { Phase }
import ./arena
import ./paint { Area, faint, heading, ink }
import ./table_page
import ./turf { Turf }

pub const keys = "←→ club  b their shape with/without the ball"

const topic_columns = 7

pub fn draw(edit frame: Frame, whole: Area, season: Season, club: ClubId, phase: Phase) {
  (left, panel) = whole.split_at_column(whole.columns - max(42, whole.columns * 3 / 10))
  var (caption, field) = left.split_at_row(1)
  caption.write(edit frame, " {phase.title}, attacking left", faint)

  camp = season.camp_now(club)
  var turf = Turf.new(field)
  for slot, player in camp.eleven.players {
    turf.label(
      -camp.tactic.zone(phase, slot).middle(),
      arena.shirt_number(player),
      arena.their_shirt,
    )
  }

  turf.draw(edit frame)

  var area = panel.padded()
  is_next = season.next_fixture()?.involves(club) == true
  area.write(
    edit frame,
    "{clubs.all[club].name}{if is_next { ", your opponents" } else { "" }}",
    ink(paint.pink, bold: true),
  )
  if not season.rounds.is_empty() {
    area.write(
      edit frame,
      "{paint.ordinal(season.place_of(club))} in the league, form {table_page.form(season, club)}",
      faint,
    )
  }

  var (_, texts) = area.split_at_column(topic_columns)
  texts.skip_row()
  for note in scouting.notes(season, club) {
    if texts.rows > 0 { frame.put(area.left, texts.top, note.topic, heading) }
    texts.paragraph(edit frame, note.text)
    if whole.rows >= 30 { texts.skip_row() }
  }
}
