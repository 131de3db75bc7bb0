import /src/driver { Driver, cinder_vale, down, left, right, up }
import /src/sample_plans { book_with, coach_with, order, switches }
import /src/playbook
import /src/styles { Style }

fn names(user: Driver) -> List<Text> { user.career().season.playbook.plans.map(plan => plan.name) }

// The page without its last two rows, which say what's on the board.
fn drawing(edit user: Driver) -> List<Text> {
  user.screen().lines().first_items(22).map(line => "{line}")
}

test "a plan outlasts a ready-made style, a match and a quit, and the board never alters it" {
  var user = driver.coaching(club: cinder_vale)
  user.press("t" + right + "1")
  mine = copy user.career().season.tactic()
  user.press("gaquick x y\r")
  expect names(user) == ["quick x y"] and not user.session.has_quit()
  expect user.career().season.rounds.is_empty()
  as_saved = drawing(edit user)

  user.press("tfxy")
  user.quit_and_come_back()
  expect user.career().season.tactic() != mine
  user.press("g\r")
  expect user.career().season.tactic() == mine
  expect user.screen().contains("On the tactics board: quick x y")

  user.press("t" + left + up + "g")
  expect user.career().season.tactic() != mine and drawing(edit user) == as_saved

  user.press("a quick x y \r")
  expect user.screen().contains("Another plan has that name") and names(user).size == 1

  user.press("2\ra3\ra4\ra5\ra6\ra7\r")
  expect names(user) == ["quick x y", "quick x y 2", "3", "4", "5", "6"]
  user.press("a")
  expect user.screen().contains("The playbook is full")
}

test "while I type, every printable key is a letter, and no other key is" {
  var user = driver.coaching()
  user.press("gaN?y\x1b[Z\t" + up + "é,qz" + each("\x7f", "\x08"))
  expect user.screen().contains("Name: N?y,q▏") and not user.screen().contains("q quit")

  user.press("\r")
  expect names(user) == ["N?y,q"] and not user.session.has_quit()
}

test "a name has room for 16 characters, whatever spaces are around it" {
  var user = driver.coaching()
  user.press("ga  0123456789abcdef  g")
  expect user.screen().contains("Name: 0123456789abcdef▏") and user.screen().contains("1 to 16")

  user.press("\r")
  expect names(user) == ["0123456789abcdef"]
}

test "a blank name is refused, and Escape saves nothing" {
  var user = driver.coaching()
  user.press("ga" + each("", "  ", "a\x7f\x7f") + "\r")
  expect user.screen().contains("A name has 1 to 16")

  user.press("Park\x1b")
  expect names(user).is_empty() and user.career().page is :playbook

  user.press("q")
  expect user.session.has_quit()
}

test "q leaves a terminal that's too small, even in the middle of a name" {
  var user = driver.coaching()
  user.press("gaPa")
  user.resize((79, 24))
  user.press("rq")
  expect user.session.has_quit() and user.career().planner.typed == "Pa"
}

test "u undoes putting a plan on the board, from either page" {
  var user = driver.coaching(club: cinder_vale)
  user.press("gaOld\rtfg\r")
  expect user.career().season.tactic() == Style.wing_backs.tactic()

  user.press(each("u", "tu"))
  expect user.career().season.tactic() == Style.two_banks.tactic() and names(user) == ["Old"]
}

test "a plan is replaced or deleted only after a yes" {
  var user = driver.coaching(club: cinder_vale)
  user.press("gaA\raB\raC\rtfg" + up)
  before = user.career().season.playbook
  user.press(each("w", "d"))
  expect user.screen().contains("(y/n)")
  user.press("n")
  expect user.career().season.playbook == before

  user.press("wy")
  expect user.career().season.playbook.plans.map(plan => styles.exactly(plan.tactic))
    == [:wing_backs, :two_banks, :wing_backs]

  user.press(down + "dy")
  expect names(user) == ["A", "B"]
  user.press("dydydywy")
  expect names(user).is_empty() and user.career().season.tactic() == Style.two_banks.tactic()
}

test "the page draws the chosen plan with or without the ball, and not the board" {
  var user = driver.coaching(club: cinder_vale)
  user.press("gaWings\r")
  wings = drawing(edit user)
  user.press("b")
  expect user.screen().contains("WITHOUT THE BALL") and drawing(edit user)[2..6] != wings[2..6]

  user.press("btffgaPress\r")
  expect user.screen().contains("■ Back pass") and user.screen().contains("Passing: mixed")
  user.press(up)
  expect user.screen().contains("□ Back pass") and user.screen().contains("Passing: patient")
  expect drawing(edit user)[4..] == wings[4..]
}

test "an order is written a part at a time, and reads as a sentence" {
  var user = coach_with(3, [])
  user.press("g" + down.repeat(3) + "\r" + left + "+")
  expect user.screen().contains("2 From 60', if behind, play Chase")
  expect user.screen().contains("1 Empty") and user.screen().contains("■ Poor touch")

  user.press(left + "++" + "22" + "-")
  expect user.career().season.playbook.orders == [none, order(21, :two_behind, "Chase"), none, none]

  user.press("d")
  expect user.career().season.playbook == book_with([])
}

test "a minute is typed or stepped, and stays from 1 to 90" {
  (keys, minute) = each(
    ("7", 7),
    ("07", 7),
    ("85", 85),
    ("857", 7),
    ("8bb5", 5),
    ("91", 9),
    ("0", 60),
    ("90+", 1),
    ("1-", 90),
  )
  var user = coach_with(3, [])
  user.press("g" + up + "\r" + keys)
  expect user.career().season.playbook.orders[3]?.from == minute
  expect user.screen().contains("from 1 to 90") == (keys is "91" | "0")
}

test "there's no order without a plan" {
  var user = driver.coaching()
  user.press("g\r")
  expect user.screen().contains("save one first")
  expect user.career().season.playbook == playbook.empty
}

test "deleting a plan is refused until its order is emptied" {
  var user = coach_with(4, [order(22, :behind, "Chase"), order(22, :two_behind, "Park")])
  user.press("gd")
  expect user.screen().contains("can't be deleted") and not user.screen().contains("(y/n)")

  user.press("y" + down.repeat(3) + "d" + up.repeat(3) + "dy")
  expect names(user) == ["Chase"] and user.screen().contains("1 From 22', if behind, play Chase")
}

test "an order that's written in a match counts as play goes on, and stands for the next" {
  var user = coach_with(3, [])
  user.play_until(68)
  user.press("g" + down + down + "\rk")
  expect switches(user.game()).is_empty()

  user.press("n")
  expect switches(user.game()) == ["68' Park"]

  user.press("xy")
  expect user.career().season.playbook == book_with([order(60, :behind, "Park")])
}

test "a plan that's deleted in a pause is left as soon as play goes on" {
  var user = coach_with(3, [order(1, :any_score, "Park")])
  user.play_until(3)
  user.press("g" + down + down + "d" + up + up + "dyt")
  expect names(user) == ["Chase"] and user.screen().contains("Playing Park")

  user.press("kn")
  expect switches(user.game()) == ["1' Park", "3' own"]
}

test "the longest names and orders fit the smallest terminal, and so does the help" {
  var user = driver.coaching()
  user.press("g")
  for number in 1..=6 { user.press("a0123456789abcde{number}\r") }
  user.press((down + "\r" + right + "++" + right + "-").repeat(4))
  expect user.screen().count("From 60', if behind by two or more, play 0123456789abcde6") == 4
  expect user.screen().contains("Passing: patient") and not user.screen().contains("…")

  user.press("?")
  expect user.screen().contains("type its minute") and user.screen().contains("assistant make subs")
}
