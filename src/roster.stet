// The squad list: which player the user is pointing at, and what each key does to the team.
import extra/tui { Key }
import ./engine/engine
import ./keys { cycle, vertical }
import ./lineup { Change }
import ./season { Season, is_fair_change, is_same_moment }
import ./squad { PlayerId, squad_size }

pub type Row = Int where 0 <= it < squad_size

pub data Roster {
  row: Row = 0,

  // The first of the two players who are about to change places.
  held: PlayerId? = none,
  notice: Text = "",

  // The user's changes to the team in this round, for undo.
  history: List<Change> = [],
}

// The player in each row of the list: the eleven by their slots, and then everybody else.
pub fn rows(season: Season) -> List<PlayerId> {
  eleven = season.eleven()
  var ids: List<PlayerId> = copy eleven.players[..]
  for id in 0..squad_size { ids.push_unique(id) }
  ids
}

spec fn has_same_men(after: Season, before: Season) -> Bool {
  every player in before.eleven().players { after.eleven().players.has(player) }
}

pub fn Roster.press(edit self, key: Key, edit season: Season) {
  claim key is :enter | :char(' ' | 'p' | 'a' | 'u') or identical(season, old season)

  // Every change to the team is remembered, and nothing else is.
  claim if key != :char('u') {
    (was, now) = ((old season).eleven(), season.eleven())
    change = Change { before: was, after: now, is_in_match: season.live is not none }
    @history == if now == was { old @history } else { old @history + [change] }
  }

  claim is_same_moment(season, old season) and is_fair_change(season, old season)

  // In a match, a change that leaves the same men on the pitch is only to their roles.
  claim if old season.live is some(before)
      and key != :char('u')
      and season.eleven() != (old season).eleven()
      and has_same_men(season, old season) {
    season.live is some(game) and game.differs_in_roles(before, season.user_side())
  }

  @notice.clear()
  before = season.eleven()
  match key {
    :char('u') => return @undo(edit season)
    :up | :down => @row = cycle(@row, vertical(key), squad_size)
    :enter | :char(' ') => {
      pointed = rows(season)[@row]
      if @held.take() is some(first) {
        @exchange(first, pointed, edit season)
      } else {
        @held = pointed
      }
    }
    :char('p') => if season.live is none { season.pick_best_eleven() }
    :char('a') => season.toggle_assistant()
    else => {}
  }

  after = season.eleven()
  if after != before {
    @history.push(Change { before, after, is_in_match: season.live is not none })
  }
}

fn Roster.undo(edit self, edit season: Season) {
  claim is_same_moment(season, old season) and is_fair_change(season, old season)
  claim season.tactic() == (old season).tactic()

  if @held.take() is not none {
    return @notice.add("That only let go of the player you'd marked.")
  }

  change = @history.last() else return @notice.add("There's nothing to undo in this round.")
  season.take_back(change) catch obstacle { return @notice.add(obstacle.message) }
  _ = @history.pop()
  @notice.add("Your last change to the team was undone.")
}

fn Roster.exchange(edit self, first: PlayerId, second: PlayerId, edit season: Season) {
  if first == second { return }
  (slot, player) = match (season.eleven().slot_of(first), season.eleven().slot_of(second)) {
    (some(playing), _) => (playing, second)
    (none, some(playing)) => (playing, first)
    (none, none) => return @notice.add("One of the two has to be in the team.")
  }

  season.put_player(slot, player) catch refusal { @notice.add(refusal.message) }
}

// Only claims use this. If a key makes a change, u takes it back, unless it was a substitution. The
// season and what's left to undo are then the same in every way as before that key.
pub fn undo_leaves_no_trace(roster: Roster, season: Season, key: Key) -> ProofOnly<Bool> {
  claim result

  var cursor = copy roster, after = copy season
  cursor.press(key, edit after)
  if cursor.history.size <= roster.history.size { return proof_only(true) }

  changed = copy after
  prove changed.differs_in_team(season)
  cursor.held = none
  cursor.press(:char('u'), edit after)
  if cursor.history.size > roster.history.size {
    return proof_only(season.live is not none and not has_same_men(changed, season))
  }

  // The eleven is back, so all that is left to show is that the match is.
  prove after.differs_in_team(season) and after.eleven() == season.eleven()
  if season.live is some(first) and changed.live is some(second) and after.live is some(third) {
    proof engine.roles_leave_no_trace(first, second, third, season.user_side())
  }

  proof_only(identical(after, season) and cursor.history == roster.history)
}
