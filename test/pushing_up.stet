// Checks that pushing up and passing direct doesn't beat every style. It's a script because a test
// isn't optimized, and would take minutes over this many matches.
import extra/tui { Key }
import /src/app { App }
import /src/balance { holder }
import /src/clubs
import /src/styles
import /src/tactics { Tactic }

// The tactic that a new coach of this club has after typing these keys.
fn after_keys(club: Str, keys: Str) -> Tactic {
  id = clubs.all.find_where(each => each.name == club) else panic("there's no {club}")
  var game = App.choosing(1, id)
  game.press(:enter)
  for key in keys.chars {
    game.press(if key == '→' { Key.right } else { :char(key) })
  }

  :coaching(career) = game else panic("a club was chosen")
  career.season.tactic()
}

const home_made = styles.build(
  "2:4f 4:3f 4:4n 4:6n 5:7t 7:4t 5:4f 6:0f 8:1f 11:3n 9:7t",
  "2:4n 4:2t 4:3t 4:5f 4:6f 7:0n 4:4n 4:5f 8:0n 9:4t 7:6f",
  [:poor_touch, :touchline, :lost_ball, :keeper_has_it],
  :direct,
)

fn main() -> u8 {
  cases = [
    ("Cinder Vale", holder(after_keys("Cinder Vale", "tppab→"))),
    ("Dunmarsh Rovers", holder(after_keys("Dunmarsh Rovers", "tab→"))),
    ("Eastwick Lamps", holder(after_keys("Eastwick Lamps", "tpab→"))),
    ("A home-made tactic", holder(home_made, wins: 5, defeats: 4)),
  ]

  for (name, found) in cases {
    Console.print(match found {
      some((style, record)) => "{name} goes {record.won}-{record.lost} against the {style.title}"
      none => "{name} beats every style"
    })
  }

  if cases.all(((_, found)) => found is not none) { 0 } else { 1 }
}
