// The state of the interface, and what each key does to it. Nothing here draws or uses a port.
import bytes { Bytes }
import extra/tui { Key }
import ./board { Board }
import ./keys { cycle, horizontal, vertical }
import ./league { ClubId, Round, club_count, round_count }
import ./loss_map { Scope }
import ./planner { Planner }
import ./playbook { Playbook, Refusal }
import ./roster { Roster }
import ./season { Season, is_fair_change, is_same_moment }
import ./tactics { Phase }

// The pages that have a tab, and the key that opens each.
pub table Page | key: Char | title: Str {
  league       | 'l'       | "League"
  squad        | 's'       | "Squad"
  tactics      | 't'       | "Tactics"
  playbook     | 'g'       | "Playbook"
  opponents    | 'o'       | "Opponents"
  report       | 'r'       | "Report"
  maps         | 'm'       | "Maps"
  live         | 'k'       | "Kick off"
}

// Something that can't be undone, and waits for a yes.
pub table Question | prompt: Str {
  skip             | "Play the match out without watching?"
  new_season       | "Throw this season away and start another?"
  replace_plan     | "Replace this plan with what's on the tactics board?"
  delete_plan      | "Delete this plan?"
}

// How often a watched match moves on, and by how many ticks.
pub table Speed | title: Str  | period: Duration | ticks: Int {
  real_time     | "Speed 1x"  | 200ms            | 1
  steady        | "Speed 2x"  | 100ms            | 1
  brisk         | "Speed 4x"  | 50ms             | 1
  fast          | "Speed 12x" | 50ms             | 3
  blur          | "Speed 48x" | 50ms             | 12
}

// How the user is watching. None of this reaches the match.
pub data Playback {
  is_paused: Bool = true,
  speed: Speed = :steady,
  is_shaded: Bool = false,

  // The rank of the option that's highlighted during a pause.
  option: u8 = 0,
}

// A season, and where the user is in it.
pub data Career {
  season: Season,
  page: Page = :league,
  question: Question? = none,
  shows_help: Bool = false,
  playback: Playback = Playback {},
  board: Board = Board {},
  roster: Roster = Roster {},
  planner: Planner = Planner {},
  map: Scope = :match_lost,
  scouted: ClubId = 0,
  scouted_phase: Phase = :without_ball,

  // The round whose fixtures the league page lists.
  round_shown: Round = 0,
}

// `choosing` and `moving_on` are both the list of clubs, and `moving_on` also has the playbook from
// the season before. They're two cases because older releases saved `choosing` with no playbook,
// and those saves still have to open.
pub type App =
  | choosing(seed: u64, club: ClubId)
  | moving_on(seed: u64, club: ClubId, book: Playbook)
  | coaching(Career)

pub App is Bytes { is_saved = true }

spec fn App.season(self) -> Season? {
  if self is :coaching(career) { career.season } else { none }
}

spec fn App.book(self) -> Playbook {
  match self {
    :choosing(_, _) => playbook.empty
    :moving_on(_, _, book) => book
    :coaching(career) => career.season.playbook
  }
}

pub fn App.pause(edit self) {
  claim identical(@season(), (old self).season())

  if edit self is :coaching(career) { career.playback.is_paused = true }
}

// Puts right what an older release may have left in a save, which is only a shot's aim.
pub fn App.mend_old_save(edit self) {
  if edit self is :coaching(career) { career.season.aim_old_shot() }
}

pub fn App.new(seed: u64) -> App { :choosing(seed, 0) }

// While a plan's name is being typed, no key has its usual meaning.
pub fn App.is_typing(self) -> Bool { self is :coaching(career) and career.is_typing() }

fn Career.is_typing(self) -> Bool { @page is :playbook and @planner.typed is not none }

// The keys that save, replace or delete a plan.
spec fn Career.changes_plans(self, key: Key) -> Bool {
  if @question is some(question) {
    return question is :replace_plan | :delete_plan and key == :char('y')
  }

  @is_typing() and key is :enter
}

// The keys that can change the tactic, the team or the playbook.
spec fn Career.changes_by_hand(self, key: Key) -> Bool {
  if @changes_plans(key) { return true }
  if @shows_help or @question is not none or @is_typing() { return false }
  match @page {
    :tactics => key is :up | :down | :left | :right | :char('z' | 'p' | 'f' | 'u' | '1'..='5')
    :squad => key is :enter | :char(' ' | 'p' | 'a' | 'u')
    :playbook => key is :enter | :char('u' | 'd' | '+' | '=' | '-' | '0'..='9')
    else => false
  }
}

// The keys that kick off, or play on to the next choice.
spec fn Career.plays_on(self, key: Key) -> Bool {
  kicks_off = key == :char('k') or (@page is :league and key is :enter)
  (kicks_off and @season.live is none) or (@page is :live and key == :char('n'))
}

// A round ends only if the user agrees to skip it, or leaves the match at full time.
spec fn Career.may_end_round(self, key: Key) -> Bool {
  leaves = key is :enter | :escape | :char('l' | 's' | 't' | 'g' | 'o' | 'r' | 'm' | 'k')
  (@question == :skip and key == :char('y')) or (leaves and is_full_time(@season))
}

spec fn is_full_time(season: Season) -> Bool { season.live is some(game) and game.is_over() }

// The round has ended just as skipping would have ended it.
spec fn is_a_round_on(after: Season, before: Season) -> Bool {
  before.skipped() is some(next) and identical(after.course(), next.course())
}

// What a key may do to the season. Most only look, and leave it as it was.
spec fn Career.allows(self, key: Key, after: Season) -> Bool {
  identical(after, @season)
    or (@changes_by_hand(key) and is_same_moment(after, @season) and is_fair_change(after, @season))
    or (@plays_on(key) and identical(after.course(), @season.course()))
    or (@may_end_round(key) and is_a_round_on(after, @season))
}

// On the Squad page u changes no tactic or plan, and on any other it doesn't change the team.
spec fn Career.undoes_only_its_page(self, after: Season) -> Bool {
  (ours, was) = (after.camps[@season.user], @season.camps[@season.user])
  if @page is :squad {
    ours.tactic == was.tactic
      and after.tactic() == @season.tactic()
      and identical(after.playbook, @season.playbook)
  } else {
    ours.eleven == was.eleven and after.eleven() == @season.eleven()
  }
}

pub fn App.press(edit self, key: Key) {
  // Only a yes to the question throws a season away, and only a change by hand alters how it turns
  // out.
  claim if old self is :coaching(before)
      and not (before.question == :new_season and key == :char('y')) {
    @season() is some(after) and before.allows(key, after)
  }

  // Nothing but saving, replacing or deleting one changes my plans, not even a new season.
  claim @book().plans == (old self).book().plans
    or (old self is :coaching(before) and before.changes_plans(key))

  claim if key == :char('u') and old self is :coaching(before) {
    @season() is some(after) and before.undoes_only_its_page(after)
  }

  match edit self {
    :choosing(seed, club) if key is :enter =>
      self = :coaching(Career { season: Season.new(seed, club) })
    :moving_on(seed, club, book) if key is :enter =>
      self = :coaching(Career { season: Season.new(seed, club, book) })
    :choosing(_, club) | :moving_on(_, club, _) => club = cycle(club, vertical(key), club_count)
    :coaching(career) => if career.question == :new_season and key == :char('y') {
      self = :moving_on(career.season.next_seed(), career.season.user, career.season.playbook)
    } else {
      career.press(key)
    }
  }
}

fn Career.press(edit self, key: Key) {
  claim (old self).allows(key, @season)
  claim (old self).changes_plans(key) or @season.playbook.plans == old @season.playbook.plans
  claim if key == :char('u') { (old self).undoes_only_its_page(@season) }

  if replace(edit @shows_help, false) { return }
  @planner.forget(key)
  @board.catch_up(@season.switch_count())
  if @question.take() is some(question) {
    if key == :char('y') { @agree_to(question) }
    return
  }

  if @is_typing() { return @press_on_playbook(key) }
  match key {
    :char('x') => if @season.round() is not none { @question = :skip }
    :char('?') => @shows_help = true
    :char('N') => @question = :new_season
    :escape => @open(if @season.live is none { :league } else { :live })
    :char(letter) if Page.all.first_where(page => page.key == letter) is some(page) => @open(page)
    else => match @page {
      :league => @press_on_league(key)
      :squad => @roster.press(key, edit @season)
      :tactics => @press_on_tactics(key)
      :playbook => @press_on_playbook(key)
      :opponents => @press_on_opponents(key)
      :report => if key is :enter { @open(:league) }
      :maps => @map = Scope.all[cycle(Int(@map), horizontal(key) + vertical(key), Scope.all.size)]
      :live => @press_on_match(key)
    }
  }
}

fn Career.agree_to(edit self, question: Question) {
  var book = copy @season.playbook
  match question {
    :skip => return @finish_round()
    :new_season => return  // App.press does this, since it ends the career.
    :replace_plan => book.replace(@planner.row, @season.tactic())
    :delete_plan => @planner.delete_plan(edit book)
  }

  @season.set_playbook(book)
}

// The match waits while the user is on another page, and until they start it again.
fn Career.open(edit self, page: Page) {
  spec before = old @season
  claim identical(@season, before)
    or (page is :live and before.live is none and identical(@season.course(), before.course()))
    or (is_full_time(before) and is_a_round_on(@season, before))

  if page == @page or (page is :live and @season.round() is none) { return }

  // Leaving a match at full time ends the round, so that new changes are for the next one.
  if @season.live is some(game) and game.is_over() { @finish_round() }
  @roster = Roster { row: @roster.row, history: @roster.history }
  @playback.is_paused = not (page is :live and @season.live is none)
  if page is :live { @season.kick_off() }
  if page is :opponents {
    @scouted =
      @season.next_fixture()?.opponent_of(@season.user) else cycle(@season.user, 1, club_count)
  }

  @page = page
}

fn Career.press_on_league(edit self, key: Key) {
  if key is :enter { @open(:live) }
  @round_shown = cycle(@round_shown, horizontal(key), round_count)
}

fn Career.press_on_tactics(edit self, key: Key) {
  tactic = @board.press(key, @season.tactic())
  if tactic != @season.tactic() { @season.set_tactic(tactic) }
}

fn Career.press_on_playbook(edit self, key: Key) {
  var book = copy @season.playbook
  match (key, @planner.plan(book)) {
    _ if @is_typing() => @planner.type_name(key, edit book, @season.tactic())
    (:enter, some(plan)) => {
      @board.note_change(@season.tactic(), plan.tactic)
      @season.set_tactic(plan.tactic)
    }
    (:char('u'), _) => @press_on_tactics(key)
    (:char('w'), some(_)) => @question = :replace_plan
    (:char('d'), some(plan)) if book.is_in_use(plan.name) =>
      @planner.notice = Refusal.in_use.message
    (:char('d'), some(_)) => @question = :delete_plan
    else => @planner.press(key, edit book)
  }

  if book != @season.playbook { @season.set_playbook(book) }
}

fn Career.press_on_opponents(edit self, key: Key) {
  if key == :char('b') { @scouted_phase = @scouted_phase.other() }
  @scouted = cycle(@scouted, horizontal(key), club_count)
  if @scouted == @season.user { @scouted = cycle(@scouted, horizontal(key), club_count) }
}

fn Career.press_on_match(edit self, key: Key) {
  claim if old @page is :live { (old self).allows(key, @season) }

  match key {
    :char(' ') => @playback.is_paused = not @playback.is_paused
    :char('+' | '=') =>
      @playback.speed = Speed.all[min(Int(@playback.speed) + 1, Speed.all.size - 1)]
    :char('-') => @playback.speed = Speed.all[max(Int(@playback.speed) - 1, 0)]
    :char('n') => @play_to_next_decision()
    :up | :down => if @playback.is_paused and @season.live?.thought is some(thought) {
      @playback.option = u8(cycle(@playback.option, vertical(key), thought.decision.options.size))
    }
    :char('c') => @playback.is_shaded = not @playback.is_shaded
    :enter => if @season.live is some(game) and game.is_over() { @finish_round() }
    else => {}
  }
}

fn Career.play_to_next_decision(edit self) {
  claim identical(@season.course(), (old @season).course())

  (@playback.is_paused, @playback.option) = (true, 0)
  loop {
    @season.step()
    game = @season.live else return
    if game.is_over() or game.thought?.tick == game.tick { return }
  }
}

pub fn Career.is_playing(self) -> Bool {
  @page is :live
    and not @playback.is_paused
    and @question is none
    and not @shows_help
    and @season.live is some(game)
    and not game.is_over()
}

// Moves the match on by one beat. It stops for half time, and doesn't hurry past a goal.
pub fn Career.advance(edit self) {
  // The speed changes nothing but how soon the user sees it.
  claim identical(@season.course(), (old @season).course())

  @playback.option = 0
  for _ in 0..@playback.speed.ticks {
    was_second_half = @season.live?.is_second_half
    @season.step()
    if @season.live?.is_second_half != was_second_half { @playback.is_paused = true }
    if @playback.is_paused or (@season.live is some(game) and game.play is :celebration(_)) {
      return
    }
  }
}

fn Career.finish_round(edit self) {
  claim if (old @season).round() is none {
    identical(@season, old @season)
  } else {
    is_a_round_on(@season, old @season)
  }

  @round_shown = @season.round() else return
  @season.finish_round()
  @board.history.clear()
  @roster.history.clear()
  @open(:report)
}
