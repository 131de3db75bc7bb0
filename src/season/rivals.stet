// How the rival coaches prepare for a round.
part of season

// Each rival coach picks his tactic and his team for the next round.
fn Season.prepare_rivals(edit self) {
  round = @round() else return
  for club in 0..club_count {
    if club == @user { continue }
    if clubs.all[club].temperament is :studious {
      opponent = league.fixture(round, league.game_of(round, club)).opponent_of(club)
      @camps[club].tactic = @answer_to(opponent)
    } else {
      // A season that an older release saved may have his style as it used to be drawn.
      @camps[club].tactic = clubs.all[club].favorite.tactic()
    }

    edit camp = @camps[club]
    camp.eleven = selection.best_eleven(camp.players, camp.tactic)
  }
}

// A studious coach goes by a club's last two matches, and never sees its plans for the next.
fn Season.answer_to(self, club: ClubId) -> Tactic {
  reports = @reports_of(club)
  latest = reports.last() else panic("a round has been played")
  keeps_winning = reports.size >= 2 and reports.last_items(2).all(report => {
    (scored, conceded) = report.score().seen_by(club)
    scored > conceded
  })

  coach.answer(latest.tactics[Int(side_of(latest.fixture, club))], keeps_winning)
}
