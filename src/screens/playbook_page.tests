import /src/driver { Driver, cinder_vale, down, left, right, up }
import /src/save
import /src/styles { Style }

fn names(user: Driver) -> List<Text> { user.career().season.playbook.plans.map(plan => plan.name) }

// The page without its last two rows, which say what's on the board.
fn drawing(edit user: Driver) -> List<Text> {
  user.screen().lines().first_items(22).map(line => "{line}")
}

test "a plan outlasts a ready-made style, a match and a quit, and the board never alters it" {
  var user = driver.coaching(club: cinder_vale)
  user.press("t" + right + "1")
  mine = copy user.career().season.tactic()
  user.press("gaquick x y\r")
  expect names(user) == ["quick x y"] and not user.session.has_quit()
  expect user.career().season.rounds.is_empty()
  as_saved = drawing(edit user)

  user.press("tfxy")
  var later = driver.start()
  later.app = save.decode(save.encode(user.app)) else panic("a save reads back")
  expect later.career().season.tactic() != mine
  later.press("g\r")
  expect later.career().season.tactic() == mine
  expect later.screen().contains("On the tactics board: quick x y")

  later.press("t" + left + up + "g")
  expect later.career().season.tactic() != mine and drawing(edit later) == as_saved

  later.press("a quick x y \r")
  expect later.screen().contains("Another plan has that name") and names(later).size == 1

  later.press("2\ra3\ra4\ra5\ra6\ra7\r")
  expect names(later) == ["quick x y", "quick x y 2", "3", "4", "5", "6"]
  later.press("a")
  expect later.screen().contains("The playbook is full")
}

test "while I type, every printable key is a letter, and no other key is" {
  var user = driver.coaching()
  user.press("gaN?y\x1b[Z\t" + up + "é,qz\x7f")
  expect user.screen().contains("Name: N?y,q▏") and not user.screen().contains("q quit")

  user.press("\r")
  expect names(user) == ["N?y,q"] and not user.session.has_quit()
}

test "a name has room for 16 characters, whatever spaces are around it" {
  var user = driver.coaching()
  user.press("ga  0123456789abcdef  g")
  expect user.screen().contains("Name: 0123456789abcdef▏") and user.screen().contains("1 to 16")

  user.press("\r")
  expect names(user) == ["0123456789abcdef"]
}

test "a blank name is refused, and Escape saves nothing" {
  var user = driver.coaching()
  user.press("ga" + each("", "  ", "a\x7f\x7f") + "\r")
  expect user.screen().contains("A name has 1 to 16")

  user.press("Park\x1b")
  expect names(user).is_empty() and user.career().page is :playbook

  user.press("q")
  expect user.session.has_quit()
}

test "q leaves a terminal that's too small, even in the middle of a name" {
  var user = driver.coaching()
  user.press("gaPa")
  user.resize((79, 24))
  user.press("rq")
  expect user.session.has_quit() and user.career().planner.typed == "Pa"
}

test "u undoes putting a plan on the board, from either page" {
  var user = driver.coaching(club: cinder_vale)
  user.press("gaOld\rtfg\r")
  expect user.career().season.tactic() == Style.wing_backs.tactic()

  user.press(each("u", "tu"))
  expect user.career().season.tactic() == Style.two_banks.tactic() and names(user) == ["Old"]
}

test "a plan is replaced or deleted only after a yes" {
  var user = driver.coaching(club: cinder_vale)
  user.press("gaA\raB\raC\rtfg" + up)
  before = user.career().season.playbook
  user.press(each("w", "d"))
  expect user.screen().contains("(y/n)")
  user.press("n")
  expect user.career().season.playbook == before

  user.press("wy")
  expect user.career().season.playbook.plans.map(plan => styles.exactly(plan.tactic))
    == [:wing_backs, :two_banks, :wing_backs]

  user.press(down + "dy")
  expect names(user) == ["A", "B"]
  user.press("dydydywy")
  expect names(user).is_empty() and user.career().season.tactic() == Style.two_banks.tactic()
}

test "the page draws the chosen plan with or without the ball, and not the board" {
  var user = driver.coaching(club: cinder_vale)
  user.press("gaWings\r")
  wings = drawing(edit user)
  user.press("b")
  expect user.screen().contains("WITHOUT THE BALL") and drawing(edit user)[2..6] != wings[2..6]

  user.press("btffgaPress\r")
  expect user.screen().contains("■ Back pass") and user.screen().contains("Passing: mixed")
  user.press(down)
  expect user.screen().contains("□ Back pass") and user.screen().contains("Passing: patient")
  expect drawing(edit user)[4..] == wings[4..]
}
