import ./player { follow_the_steps }
import ./quest_words
import ./samples { short_morning }

fn game_on(thing: Thing, themes: [Theme]) -> Game {
  var game = Game(Ride(Frozen.of(short_morning()), thing, 5000))
  game.set_quest(themes, [], [])
  game
}

test "the garnish is traced by hopping onto it, and rewinding to its first handover" {
  var game = game_on(:blue_bowl, Theme.all)
  quest = game.quest else panic("there's no quest")
  expect quest.thing == :plump_lime and quest.par == 1
  expect quest.answer(game.ride.morning.value) == :bua

  game.seek(0)
  expect not quest.is_answered(game.ride)
  game.seek(5000)
  game.hop(:plump_lime)
  game.seek(1001)
  expect not quest.is_answered(game.ride)
  game.seek(1000)
  expect quest.is_answered(game.ride)
}

test "a coin is followed forward to its last holder" {
  var game = game_on(:blue_bowl, [:coin])
  quest = game.quest else panic("there's no quest")
  expect quest.answer(game.ride.morning.value) == :somsak
  game.seek(7000)
  game.hop(:tin_coin)
  game.seek(8999)
  expect not quest.is_answered(game.ride)
  game.seek(9000)
  expect quest.is_answered(game.ride)
}

test "no quest is set if no chain of meetings leads to an answer" {
  expect game_on(each(Thing.pink_lotus, Thing.red_bowl), Theme.all).quest is none
}

test "a theme that has no quest is passed over" {
  expect game_on(:gold_coin, [:truth, :potter]).quest?.thing == :blue_bowl
}

test "the clue to a quest that's two hops off names the second meeting" {
  quest = game_on(:gold_coin, [:potter]).quest else panic("there's no quest")
  expect quest.par == 2
  expect quest_words.clue(quest)
    == "The blue bowl meets the plump lime at 6:05. Ride it back to where it came from."
}

test "the way gets longer after a wrong hop, and shorter after a right one" {
  var game = game_on(:blue_bowl, [:garnish])
  game.seek(7000)
  game.hop(:tin_coin)
  expect game.way.map(hop => hop.onto) == [:blue_bowl, :plump_lime]
  game.hop(:blue_bowl)
  expect game.way.map(hop => hop.onto) == [:plump_lime]
}

test "each of a morning's six quests is answered in par, at a handover of the person who's named" {
  var game = Game(first_noodles(each(1..=100)))
  for theme in Theme.all {
    game.set_quest([theme], [], [])
    quest = copy game.quest else panic("there's no quest")
    _ = follow_the_steps(edit game)
    expect game.ride.legs().size == quest.par + 1

    record = game.ride.morning.value
    beat = game.ride.handover() else panic("the quest didn't end at a handover")
    expect quest.answer(record) == match theme.direction {
      :backward => record.giver(beat, quest.thing)
      :forward => record.taker(beat, quest.thing)
    }
  }
}
