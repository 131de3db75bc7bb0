// A scout's notes on a club. They come from its real tactic, players and matches.
import ./clubs
import ./league { ClubId }
import ./loss_map
import ./season { Camp, Season }
import ./selection
import ./squad
import ./styles
import ./tactics { Tactic, Trigger, side_size }

// A starter who's less fit than this is worth a mention.
const weary = 85

pub data Note { topic: Text, text: Text }

pub fn notes(season: Season, club: ClubId) -> List<Note> {
  camp = season.camp_now(club)
  profile = clubs.all[club]
  var found: List<Note> = [
    Note { topic: "Coach", text: "{profile.coach} {profile.temperament.habit}." },
    Note { topic: "Plan", text: plan(camp.tactic) },
    Note { topic: "Press", text: press(camp.tactic) },
    Note { topic: "Danger", text: danger_man(camp, season.goals_by_player(club)) },
    Note { topic: "Weak", text: weak_link(camp) },
  ]

  if giveaways(season, club) is some(text) { found.push(Note { topic: "Losses", text }) }
  (answer, reason) = styles.nemesis(styles.most_like(camp.tactic))
  found.push(Note { topic: "Try", text: "{answer.title}. {reason}" })
  found
}

fn plan(tactic: Tactic) -> Text {
  line = match tactic.back_line() {
    0..=2 => "deep"
    3 => "medium"
    else => "high"
  }

  "{styles.exactly(tactic)?.title else "A borrowed shape"}, with a {line} line and {tactic.passing.name} passing."
}

fn press(tactic: Tactic) -> Text {
  triggers = Trigger.all.filter(trigger => tactic.presses_on(trigger))
  if triggers.is_empty() { return "Never. They hold their shape." }
  if triggers.size == Trigger.all.size { return "On every trigger, until their legs go." }
  "On: {triggers.map(trigger => trigger.title.lower_ascii()).join(", ")}."
}

fn danger_man(camp: Camp, goals: [Int]) -> Text {
  id = camp.eleven.players.max_by(each => (goals[each], camp.players[each].rating(:shooting)))
    else panic("a team has players")
  record = if goals[id] > 0 {
    goals[id].with_noun("goal", "goals")
  } else {
    "shooting {camp.players[id].rating(:shooting)}"
  }

  "No. {squad.shirt(id)} {camp.players[id].name}, with {record}."
}

fn weak_link(camp: Camp) -> Text {
  slot = List
      .filled_by(side_size, at => at)
      .filter(at => selection.position_for(camp.tactic, at) is :defender)
      .min_by(at => camp.players[camp.eleven.players[at]].rating(:pace))
    else panic("somebody is the deepest")
  id = camp.eleven.players[slot]
  tired = camp.eleven.players.count(each => camp.players[each].fitness < weary)
  legs = if tired == 0 {
    ""
  } else {
    " They have {tired.with_noun("tired starter", "tired starters")}."
  }

  "No. {squad.shirt(id)} is the slowest at the back, with pace {camp.players[id].rating(:pace)}.{legs}"
}

fn giveaways(season: Season, club: ClubId) -> Text? {
  played = season.reports_of(club).size
  if played == 0 { return none }
  losses = loss_map.season_losses(season, club)
  near_goal = losses.count(loss => loss_map.third_of(loss) is :own)
  "{losses.size / played} a match, {near_goal / played} in their own third."
}
