// The user's changes by hand to his tactic, playbook and team. They apply at once during a match,
// and otherwise to the next one.
part of season

// A change by hand doesn't touch the results, or move the match on or back.
pub spec fn is_same_moment(after: Season, before: Season) -> Bool {
  identical(after.rounds, before.rounds) and after.live?.tick == before.live?.tick
}

// Nor does it touch a rival's plans, anybody's abilities or legs, or a match's score and figures,
// or move a player or the ball.
pub spec fn is_fair_change(after: Season, before: Season) -> Bool {
  every club in 0..club_count {
    identical(after.camps[club].players, before.camps[club].players)
      and (club == before.user or identical(after.camps[club], before.camps[club]))
  }
    and if before.live is some(was) {
      after.live is some(game) and game.stands_as(was) and every at in 0..2 {
        identical(game.teams[at].tally, was.teams[at].tally)
          and identical(game.teams[at].players, was.teams[at].players)
          and identical(game.teams[at].energy, was.teams[at].energy)
      }
    }
}

// What's on the tactics board: what we're playing, or between matches the user's own tactic.
pub fn Season.tactic(self) -> read Tactic {
  if @live is some(game) { game.team(@user_side()).tactic } else { @camps[@user].tactic }
}

// The plan that we're playing, if an order called for one.
pub fn Season.plan(self) -> Name? { (try @live).plan() }

pub fn Season.switch_count(self) -> Size {
  if @live is some(game) { game.switches().size } else { 0 }
}

// A change to the user's own tactic outlasts the match. One to a plan that he's playing doesn't.
pub fn Season.set_tactic(edit self, tactic: Tactic) {
  spec ours = Int((old self).user_side())
  claim @camps[@user].tactic
    == if (old self).plan() is none { tactic } else { old @camps[@user].tactic }

  claim @camps[@user].eleven == old @camps[@user].eleven and @eleven() == (old self).eleven()

  // In a match it's my side that gets the tactic, and the other side is left alone.
  claim if old @live is some(before) {
    @live is some(game)
      and game.teams[ours].tactic == tactic
      and identical(game.teams[1 - ours], before.teams[1 - ours])
  }

  side = @user_side()
  if @plan() is none { @camps[@user].tactic = tactic }
  if edit @live is some(game) { game.set_tactic(side, tactic) }
}

pub fn Season.set_playbook(edit self, book: Playbook) {
  claim identical(@playbook, book)

  // It's my side that gets it, if the match is from before there was a playbook.
  claim if old @live is some(before) {
    @live is some(game)
      and game.sideline?.side == (before.sideline?.side else (old self).user_side())
  }

  claim if @live is some(game) {
    game.sideline is some(sideline) and identical(sideline.book, book)
  }

  side = @user_side()
  @playbook = book
  if edit @live is some(game) { game.set_playbook(side, book) }
}

pub fn Season.eleven(self) -> Eleven {
  if @live is some(game) { game.team(@user_side()).sheet.eleven } else { @camps[@user].eleven }
}

pub fn Season.fitness(self, player: PlayerId) -> Percent {
  if @live is some(game) {
    game.team(@user_side()).fitness(player)
  } else {
    @camps[@user].players[player].fitness
  }
}

// Nothing has changed but the eleven that the user starts with, and the match that's under way.
pub spec fn Season.differs_in_team(self, before: Season) -> Bool {
  var camps = copy before.camps
  camps[@user].eleven = @camps[@user].eleven
  identical((@seed, @user, @camps, @rounds), (before.seed, before.user, camps, before.rounds))
    and identical((@has_assistant, @playbook), (before.has_assistant, before.playbook))
    and (@live is none) == (before.live is none)
}

// A substitution doesn't change who starts the next match.
pub fn Season.put_player(edit self, slot: Slot, player: PlayerId) {
  claim if succeeds { @eleven().players[slot] == player }
  claim old @live is none or identical(@camps, old @camps)
  claim if old @live is some(before) and (old self).eleven().players.has(player) {
    @live is some(game) and game.differs_in_roles(before, (old self).user_side())
  }

  side = @user_side()
  if edit @live is some(game) {
    game.put_player(side, slot, player)
  } else {
    @camps[@user].eleven.pick(slot, player)
  }
}

pub fn Season.pick_best_eleven(edit self) {
  edit camp = @camps[@user]
  camp.eleven = selection.best_eleven(camp.players, camp.tactic)
}

// Takes back the latest of the user's changes in this round. In a match, its players get their
// roles back where they stand.
pub fn Season.take_back(edit self, change: Change) {
  claim @differs_in_team(old self)
  claim fails == (@live is not none and change.obstacle((old self).eleven()) is not none)
  claim @camps[@user].eleven
    == if fails or change.is_in_match { old @camps[@user].eleven } else { change.before }
  claim if fails { identical(self, old self) }
  claim if succeeds
      and (old self).eleven() == change.after
      and (@live is not none or not change.is_in_match) {
    @eleven() == change.before
  }

  // In a match it brings nobody on or off, and moves nobody.
  claim if old @live is some(before) {
    @live is some(game) and game.differs_in_roles(before, (old self).user_side())
  }

  side = @user_side()
  if edit @live is some(game) { game.take_back(side, change) }
  if not change.is_in_match { @camps[@user].eleven = change.before }
}

pub fn Season.toggle_assistant(edit self) {
  claim @has_assistant != old @has_assistant
  claim if @live is some(game) { @is_users_bench(game.benches[Int(@user_side())]) }

  @has_assistant = not @has_assistant
  (side, bench) = (@user_side(), @bench_of(@user))
  if edit @live is some(game) { game.set_bench(side, bench) }
}
