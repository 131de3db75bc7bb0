// Who is on the pitch, and the laws on substitutions.
import bytes { Bytes }
import ./squad { PlayerId }
import ./tactics { Slot, side_size }

pub const max_substitutions = 5

// The player in each slot.
pub type Eleven { pub readonly players: [PlayerId; side_size] }
  // Nobody plays in two places.
  claim every a in 0..side_size, b in 0..a { @players[a] != @players[b] }

pub Eleven is Bytes

pub fn Eleven.new() -> Eleven { Eleven { players: [0, 1, 2, 3, 4, 5, 6, 7, 8, 9, 10] } }

pub fn Eleven.slot_of(self, player: PlayerId) -> Slot? {
  claim if result is some(slot) { @players[slot] == player } else { not @players.has(player) }

  @players.find(player)
}

// Puts a player in a slot. If he already has one, the two players change places.
pub fn Eleven.pick(edit self, slot: Slot, player: PlayerId) {
  claim @players[slot] == player
  claim every other in 0..side_size {
    if other != slot {
      @players[other]
        == if (old @players)[other] == player {
          (old @players)[slot]
        } else {
          (old @players)[other]
        }
    }
  }

  if @slot_of(player) is some(current) { @players[current] = @players[slot] }
  @players[slot] = player
}

// One change that the user made to his team: an exchange of two players, or a whole new pick.
pub data Change { before: Eleven, after: Eleven, is_in_match: Bool }

// Why a change can't be taken back in a match.
pub table Obstacle | message: Str {
  substitution     | "A substitution stands: a player who has come off stays off."
  kicked_off       | "That changed who starts, and we've kicked off. It takes a substitution now."
  taken_off        | "A player you moved has since come off, and can't go back on."
}

pub fn Change.touches(self, slot: Slot) -> Bool { @before.players[slot] != @after.players[slot] }

// In a match, a change can be taken back only if that brings nobody on or off.
pub fn Change.obstacle(self, playing: Eleven) -> Obstacle? {
  claim (result is none) == every slot in 0..side_size {
    @after.players.has(@before.players[slot])
      and (not @touches(slot) or playing.players[slot] == @after.players[slot])
  }

  if not @before.players.all(player => @after.players.has(player)) {
    return if @is_in_match { :substitution } else { :kicked_off }
  }

  for slot in 0..side_size {
    if @touches(slot) and playing.players[slot] != @after.players[slot] { return :taken_off }
  }

  none
}

pub table Refusal | message: Str {
  already_off     | "He has come off, and can't go back on."
  none_left       | "You've used all five substitutions."
}

// A team's players once the match has begun.
pub type TeamSheet { pub readonly eleven: Eleven, pub readonly withdrawn: List<PlayerId> = [] }
  claim @withdrawn.size <= max_substitutions
  // allow(slow-guard): at most five players have come off.
  claim every player in @withdrawn { not @eleven.players.has(player) }

pub TeamSheet is Bytes

pub fn TeamSheet.new(eleven: Eleven) -> TeamSheet { TeamSheet { eleven } }

// Whoever was on the pitch is still on it or is counted as off, and whoever was off still is.
pub spec fn TeamSheet.leads_to(self, later: TeamSheet) -> Bool {
  @withdrawn.is_prefix_of(later.withdrawn) and every player in @eleven.players {
    later.eleven.players.has(player) or later.withdrawn.has(player)
  }
}

pub fn TeamSheet.substitutions_left(self) -> Int { max_substitutions - @withdrawn.size }

pub fn TeamSheet.is_on_bench(self, player: PlayerId) -> Bool {
  not @eleven.players.has(player) and not @withdrawn.has(player)
}

// Puts a player in a slot. That's a substitution if he's on the bench, and is free otherwise.
pub fn TeamSheet.put(edit self, slot: Slot, player: PlayerId) {
  spec was_playing = (old @eleven.players).has(player)
  claim succeeds == (was_playing or (not (old @withdrawn).has(player) and old @withdrawn.size < 5))
  claim if fails { identical(self, old self) } else { @eleven.players[slot] == player }
  claim @withdrawn.size == old @withdrawn.size + if succeeds and not was_playing { 1 } else { 0 }

  // Whoever leaves the pitch is counted, and nobody who was counted is forgotten.
  claim (old self).leads_to(self)

  if @withdrawn.has(player) { fail Refusal.already_off }
  if not @eleven.players.has(player) {
    if @substitutions_left() == 0 { fail Refusal.none_left }
    @withdrawn.push(@eleven.players[slot])
  }

  @eleven.pick(slot, player)
}

test "there are five substitutions, no way back on, and any number of swaps" {
  var sheet = TeamSheet.new(Eleven.new())
  for slot in 1..=5 { sheet.put(slot, 10 + slot) }
  expect sheet.put(6, 16) fails :none_left
  expect sheet.put(6, 1) fails :already_off

  sheet.put(1, 10)
  expect sheet.eleven.players == [0, 10, 12, 13, 14, 15, 6, 7, 8, 9, 11]
}
