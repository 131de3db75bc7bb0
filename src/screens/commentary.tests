import /src/app { Speed }
import /src/engine/engine { Happening }
import /src/squad { PlayerId }
import /src/styles { Style }

type News = goal | own_goal | penalty | half_time | substitution | new_style | save | tackle

// How many ticks after the last incident the next one comes.
type Gap = Int where 0 <= it <= 70

// `id` tells it from others of its kind in the same tick.
fn News.happening(self, id: PlayerId) -> Happening {
  match self {
    :goal => :goal(id)
    :own_goal => :own_goal(id)
    :penalty => :awarded(:penalty)
    :half_time => :half_time
    :substitution => :substitution(id, 0)
    :new_style => :new_style(Style.all[id % Style.all.size])
    :save => :saved(id)
    :tackle => :tackle(id)
  }
}

fn stops_play(what: Happening) -> Bool { what.is_goal() or what is :awarded(:penalty) | :half_time }

// Play stops for a goal, a penalty and half time, so no two of those come within 20 ticks.
fn timeline(story: [(Gap, News)]) -> List<Incident> {
  var incidents = List<Incident>(), tick = 0, restarts_at = 0
  for at, (gap, news) in story {
    what = news.happening(at % squad.squad_size)
    tick += gap
    if stops_play(what) {
      tick = max(tick, restarts_at)
      restarts_at = tick + 20
    }

    incidents.push(Incident { tick, side: Side.all[at % 2], what })
  }

  incidents
}

// What's on the screen at each tick, of the incidents that have happened by then.
fn commentary_on(incidents: [Incident]) -> List<Incident?> {
  ticks = (incidents.last()?.tick else 0) + 60 * incidents.size
  List.filled_by(ticks, now => latest(incidents.filter(each => each.tick <= now), now))
}

test "whatever comes together, every substitution, penalty, goal and new shape is seen at any speed" (
  story: List<(Gap, News)>,
  first_frame: u8,
) {
  incidents = timeline(story.first_items(squad.squad_size))
  (shown, beat) = (commentary_on(incidents), each(Speed.all).ticks)
  var seen = List<Incident>()
  for now in Int(first_frame) % beat..shown.size by beat {
    if shown[now] is some(incident) { seen.push_unique(incident) }
  }

  for incident in incidents {
    expect incident.what is :saved(_) | :tackle(_) or seen.has(incident)
  }
}

test "a goal, a penalty and half time are announced at once, and no change of team hides a goal" (
  story: List<(Gap, News)>,
) {
  incidents = timeline(story.first_items(squad.squad_size))
  shown = commentary_on(incidents)
  for incident in incidents.filter(each => stops_play(each.what)) {
    expect shown[incident.tick..incident.tick + 20].all(line => line == incident)
    if incident.what.is_goal() {
      expect shown[incident.tick..incident.tick + 60].all(
        line => line?.what is not some(:substitution(_, _) | :new_style(_))
      )
    }
  }
}

test "changes that come together are announced one after another, a new shape first" {
  incidents = timeline([(0, :substitution), (0, :new_style), (0, :substitution), (5, :tackle)])
  turns = commentary_on(incidents).chunks_by(line => line).map(turn => (turn[0], turn.size))
  expect turns
    == [(some(incidents[1]), 60), (some(incidents[0]), 30), (some(incidents[2]), 30), (none, 125)]
}
