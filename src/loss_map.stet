// Where a side lost the ball, for the maps and the scout.
import ./league { ClubId }
import ./season { Season }
import ./tally { Loss }

pub table Third | title: Str {
  own           | "own third"
  middle        | "middle third"
  final         | "final third"
}

pub fn third_of(loss: Loss) -> Third {
  if loss.x < -17 { :own } else if loss.x > 17 { :final } else { :middle }
}

// What a map shows. The first two are for the match in progress, or else the last one.
pub table Scope | title: Str {
  match_lost    | "Where you lost it"
  match_won     | "Where you won it back"
  season_lost   | "Lost, all season"
  season_won    | "Won back, all season"
}

pub fn season_losses(season: Season, club: ClubId) -> List<Loss> {
  season.reports_of(club).flat_map(report => report.tally_of(club).losses)
}

// The losses in a scope, all as the user sees the pitch.
pub fn losses(season: Season, scope: Scope) -> List<Loss> {
  is_ours = scope is :match_lost | :season_lost
  var matches = season.reports_of(season.user).map(report => {
    report.tally_of(
      if is_ours { season.user } else { report.fixture.opponent_of(season.user) }
    ).losses
  })

  if season.live is some(game) {
    matches.push(
      game.team(if is_ours { season.user_side() } else { season.user_side().other() }).tally.losses
    )
  }

  wanted = if scope is :match_lost | :match_won { matches.last_items(1) } else { matches[..] }
  wanted
    .flat_map(each => each)
    .map(loss => if is_ours { loss } else { Loss { ..loss, x: -loss.x, y: -loss.y } })
}
