// One tab's visit to one morning. The page keeps all of its game in a Visit, so that its handlers
// are held to these claims.
import ./chains
import ./clock { Time }
import ./game { Game, first_noodles }
import ./market
import ./postcards { Postcard }
import ./quests { Theme }
import ./scrapbook { Scrapbook }
import ./things { Thing }

pub type Visit {
  pub readonly day: Int,
  pub readonly game: Game,
  // The answer to the quest stays here once it's been reached, wherever the camera goes next.
  pub readonly found: Postcard?,
  // What the camera has been on in this visit, and all that it could get to from the first bowl.
  pub readonly ridden: List<Thing>,
  pub readonly reachable: List<Thing>,
  // The thing that she's being led to.
  pub readonly destination: Thing? = none,
}
  claim @game.ride.morning.value == market.simulate(@day)
  claim if @found is some(postcard) {
    postcard.day == @day
      and @game.quest is some(quest)
      and postcard.answers(quest, @game.ride.morning.value)
  }
  claim if @game.quest is some(quest) and quest.is_answered(@game.ride) { @found is not none }
  // The morning is never swapped, and the camera leaves its thing only for one that it's meeting.
  claim every method {
    @day == old @day and identical(@game.ride.morning, old @game.ride.morning)
  }
  claim every method {
    @game.ride.thing == old @game.ride.thing
      or ((old @game.ride).is_meeting(@game.ride.thing) and @game.ride.time == old @game.ride.time)
  }
  // An answer appears only when the camera is with the person that it names.
  claim every method {
    if @found is some(postcard) and @found != old @found {
      postcard.thing == @game.ride.thing and @game.ride.is_with(postcard.answer)
    }
  }
  // Whatever the camera is on counts as ridden from then on, and nothing else does.
  claim @ridden.has(@game.ride.thing)
  claim every method {
    every thing: Thing {
      @ridden.has(thing) == ((old @ridden).has(thing) or thing == @game.ride.thing)
    }
  }
  claim every method { @reachable == old @reachable }
  // A lead ends on arrival.
  claim @destination != @game.ride.thing

// A postcard names everyone who held its thing, which gives away any other question about it. So a
// quest is about such a thing only if all that it could be about have postcards that morning.
spec fn repeats_only_if_it_must(game: Game, book: Scrapbook, day: Int) -> Bool {
  quest = game.quest else return true
  not has_postcard(book, day, quest.thing) or every other: Thing {
    has_postcard(book, day, other) or not quests.can_ask_about(game.ride, quest.theme, other)
  }
}

spec fn has_postcard(book: Scrapbook, day: Int, thing: Thing) -> Bool {
  any postcard in book.postcards { postcard.day == day and postcard.thing == thing }
}

// Opens the scrapbook's latest morning, as both a reload and "Begin the next morning" do.
pub fn Visit.new(book: Scrapbook) -> Visit {
  claim result.day == book.day and result.found is none and result.destination is none
  claim if result.game.quest is some(quest) { not book.has(book.day, quest.theme) }
  claim repeats_only_if_it_must(result.game, book, book.day)
  claim if result.game.quest is none {
    every theme: Theme {
      book.has(book.day, theme) or not quests.can_ask(result.game.ride, theme)
    }
  }

  claim every thing: Thing {
    result.ridden.has(thing) == (thing == result.game.ride.thing)
  }

  claim result.reachable == chains.reachable(result.game.ride.morning.value, result.game.ride.thing)

  ride = first_noodles(book.day)
  var visit = Visit {
    day: book.day,
    game: Game(ride),
    found: none,
    ridden: [ride.thing],
    reachable: ride.reachable(),
  }

  visit.next_quest(book)
  visit
}

// Returns the quest's postcard, if this is what earned it.
pub fn Visit.seek(edit self, time: Time) -> Postcard? {
  claim @game.ride.time == time and @game.ride.thing == old @game.ride.thing
  claim @game.quest == old @game.quest
  claim if old @found is none { result == @found } else { result is none and @found == old @found }
  claim @destination == old @destination and @ridden == old @ridden

  @game.seek(time)
  look_for_answer(@game, @day, edit @found)
}

// Returns the quest's postcard, if this is what earned it.
pub fn Visit.hop(edit self, onto: Thing) -> Postcard? {
  claim if old @game.ride.is_meeting(onto) { @game.ride.thing == onto }
  claim @game.quest == old @game.quest
  claim if old @found is none { result == @found } else { result is none and @found == old @found }
  claim if old @destination != @game.ride.thing {
    @destination == old @destination
  } else {
    @destination is none
  }

  @game.hop(onto)
  if not @ridden.has(@game.ride.thing) { @ridden.push(@game.ride.thing) }
  if @destination == @game.ride.thing { @destination = none }
  look_for_answer(@game, @day, edit @found)
}

fn look_for_answer(game: Game, day: Int, edit found: Postcard?) -> Postcard? {
  if found is not none { return none }
  found = postcards.earned(game, day)
  found
}

// Starts a lead in place of any other, or with none, stops it.
pub fn Visit.lead_to(edit self, destination: Thing?) {
  claim @destination == destination or destination == @game.ride.thing
  claim identical(self, Visit { ..old self, destination: @destination })

  @destination = if destination == @game.ride.thing { none } else { destination }
}

pub fn Visit.next_quest(edit self, book: Scrapbook) {
  claim @game.ride.thing == old @game.ride.thing and @game.ride.time == old @game.ride.time
  claim @found is none
  claim if @game.quest is none { @destination == old @destination } else { @destination is none }
  claim if @game.quest is some(quest) { not book.has(@day, quest.theme) }
  claim repeats_only_if_it_must(@game, book, @day)
  claim if @game.quest is none {
    every theme: Theme {
      book.has(@day, theme) or not quests.can_ask(@game.ride, theme)
    }
  }

  traced = book.things_traced(@day)
  prove every thing: Thing { traced.has(thing) == has_postcard(book, @day, thing) }
  @game.set_quest(book.themes_left(@day), traced, book.things_in_journeys(@day))
  @found = none
  if @game.quest is not none { @destination = none }
}

// What's left of the morning, from where the camera is now. A quest is never about the camera's own
// thing, so one that would be has to wait for a hop.
pub type Outlook = all_answered | another_quest | after_a_hop | out_of_reach

pub fn Visit.outlook(self, book: Scrapbook) -> Outlook {
  spec ride = @game.ride
  claim (result == :all_answered) == every theme: Theme { book.has(@day, theme) }
  claim (result == :another_quest)
    == any theme: Theme { not book.has(@day, theme) and quests.can_ask(ride, theme) }

  // Nobody is sent on to the next morning while a postcard could still be earned.
  claim (result is :another_quest | :after_a_hop) == any theme: Theme {
    not book.has(@day, theme)
      and (quests.can_ask(ride, theme) or theme.suits(ride.morning.value, ride.thing))
  }

  themes = book.themes_left(@day)
  if themes.is_empty() { return :all_answered }
  if quests.choose(@game.ride, themes, [], []) is not none { return :another_quest }
  is_waiting = themes.any(theme => theme.suits(@game.ride.morning.value, @game.ride.thing))
  if is_waiting { :after_a_hop } else { :out_of_reach }
}
