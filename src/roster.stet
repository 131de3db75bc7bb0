// The squad list: which player the user is pointing at, and what each key does to the team.
import extra/tui { Key }
import ./keys { cycle, vertical }
import ./lineup { Change }
import ./season { Season }
import ./squad { PlayerId, squad_size }

pub type Row = Int where 0 <= it < squad_size

pub data Roster {
  row: Row = 0,

  // The first of the two players who are about to change places.
  held: PlayerId? = none,
  notice: Text = "",

  // The user's changes to the team in this round, for undo.
  history: List<Change> = [],
}

// The eleven in the order of their slots, and then everybody else.
pub fn order(season: Season) -> List<PlayerId> {
  eleven = season.eleven()
  var ids: List<PlayerId> = copy eleven.players[..]
  for id in 0..squad_size { ids.push_unique(id) }
  ids
}

pub fn Roster.press(edit self, key: Key, edit season: Season) {
  @notice.clear()
  before = season.eleven()
  match key {
    :char('u') => return @undo(edit season)
    :up | :down => @row = cycle(@row, vertical(key), squad_size)
    :enter | :char(' ') => {
      pointed = order(season)[@row]
      if @held.take() is some(first) {
        @exchange(first, pointed, edit season)
      } else {
        @held = pointed
      }
    }
    :char('p') => if season.live is none { season.pick_best_eleven() }
    :char('a') => season.toggle_assistant()
    else => {}
  }

  after = season.eleven()
  if after != before {
    @history.push(Change { before, after, is_in_match: season.live is not none })
  }
}

fn Roster.undo(edit self, edit season: Season) {
  if @held.take() is not none {
    return @notice.add("That only let go of the player you'd marked.")
  }

  change = @history.last() else return @notice.add("There's nothing to undo in this round.")
  season.take_back(change) catch obstacle { return @notice.add(obstacle.message) }
  _ = @history.pop()
  @notice.add("Your last change to the team was undone.")
}

fn Roster.exchange(edit self, first: PlayerId, second: PlayerId, edit season: Season) {
  if first == second { return }
  (slot, player) = match (season.eleven().slot_of(first), season.eleven().slot_of(second)) {
    (some(playing), _) => (playing, second)
    (none, some(playing)) => (playing, first)
    (none, none) => return @notice.add("One of the two has to be in the team.")
  }

  season.put_player(slot, player) catch refusal { @notice.add(refusal.message) }
}
