// The state of the interface, and what each key does to it. Nothing here draws or uses a port.
import extra/tui { Key }
import ./league { ClubId, Round, club_count, round_count }
import ./season { Season }

// The pages that have a tab, and the key that opens each.
pub table Page | key: Char | title: Str {
  league       | 'l'       | "League"
}

// Something that can't be undone, and waits for a yes.
pub table Question | prompt: Str {
  skip             | "Play the match out without watching?"
  new_season       | "Throw this season away and start another?"
}

// A season, and where the user is in it.
pub data Career {
  season: Season,
  page: Page = :league,
  question: Question? = none,

  // The round whose fixtures the league page lists.
  round_shown: Round = 0,
}

pub type App = choosing(seed: u64, club: ClubId) | coaching(Career)

pub fn App.new(seed: u64) -> App { :choosing(seed, 0) }

// Moves through a list that wraps around.
fn cycle(at: Int, step: Int, count: Int) -> Int { (at + step).floor_mod(count) }

fn vertical(key: Key) -> i8 {
  match key {
    :up => -1
    :down => 1
    else => 0
  }
}

fn horizontal(key: Key) -> i8 {
  match key {
    :left => -1
    :right => 1
    else => 0
  }
}

pub fn App.press(edit self, key: Key) {
  match edit self {
    :choosing(seed, club) => if key is :enter {
      self = :coaching(Career { season: Season.new(seed, club) })
    } else {
      club = cycle(club, vertical(key), club_count)
    }
    :coaching(career) => if career.question == :new_season and key == :char('y') {
      self = :choosing(career.season.next_seed(), career.season.user)
    } else {
      career.press(key)
    }
  }
}

fn Career.press(edit self, key: Key) {
  if @question.take() is some(question) {
    if question is :skip and key == :char('y') { @finish_round() }
    return
  }

  match key {
    :char('x') => if @season.round() is not none { @question = :skip }
    :char('N') => @question = :new_season
    else => match @page {
      :league => @round_shown = cycle(@round_shown, horizontal(key), round_count)
    }
  }
}

fn Career.finish_round(edit self) {
  @round_shown = @season.round() else return
  @season.finish_round()
}
