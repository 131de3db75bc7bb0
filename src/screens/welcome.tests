import /src/driver { down }

test "the chooser says what Alderport and Cinder Vale are good at as squads" {
  var user = driver.start()
  expect user.words().contains("good at hitting the spot they aim at,")

  user.press(down + down)
  expect user.words().contains("good at judging their options,")
}

const words_for_one_man = ["he", "him", "his", "himself"]
const punctuation = ascii_set(".,?")

test "the chooser describes every club's squad, and never as one man" {
  id = each(0..clubs.all.size)
  var user = driver.start()
  user.press(down.repeat(id))
  words = user.screen().lower_ascii().words().list()
  expect words.join(" ").contains("the squad is good at {clubs.all[id].forte.effect},")
  expect words.filter(word => words_for_one_man.has(word.trim_chars(punctuation))).is_empty()
}
