// The squad list: which player the user is pointing at, and what each key does to the team.
import extra/tui { Key }
import ./keys { cycle, vertical }
import ./season { Season }
import ./squad { PlayerId, squad_size }

pub type Row = Int where 0 <= it < squad_size

// `held` is the first of the two players who are about to change places.
pub data Roster { row: Row = 0, held: PlayerId? = none, notice: Text = "" }

// The eleven in the order of their slots, and then everybody else.
pub fn order(season: Season) -> List<PlayerId> {
  eleven = season.eleven()
  var ids: List<PlayerId> = copy eleven.players[..]
  for id in 0..squad_size { ids.push_unique(id) }
  ids
}

pub fn Roster.press(edit self, key: Key, edit season: Season) {
  @notice.clear()
  match key {
    :up | :down => @row = cycle(@row, vertical(key), squad_size)
    :enter | :char(' ') => {
      pointed = order(season)[@row]
      if @held.take() is some(first) {
        @exchange(first, pointed, edit season)
      } else {
        @held = pointed
      }
    }
    :char('p') => if season.live is none { season.pick_best_eleven() }
    :char('a') => season.toggle_assistant()
    else => {}
  }
}

fn Roster.exchange(edit self, first: PlayerId, second: PlayerId, edit season: Season) {
  if first == second { return }
  (slot, player) = match (season.eleven().slot_of(first), season.eleven().slot_of(second)) {
    (some(playing), _) => (playing, second)
    (none, some(playing)) => (playing, first)
    (none, none) => return @notice.add("One of the two has to be in the team.")
  }

  season.put_player(slot, player) catch refusal { @notice.add(refusal.message) }
}
