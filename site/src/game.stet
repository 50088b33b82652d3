// A morning in play: the camera, and the quest that it's on.
import ./chains { Hop, find_chain, leads }
import ./clock { Direction, Time, beat_at, middle_of }
import ./market
import ./quests { Quest, Theme }
import ./ride { Ride }
import ./things { Thing }

pub type Game { pub readonly ride: Ride, pub readonly quest: Quest?, pub readonly way: List<Hop> }
  // However far the camera strays, `way` is a chain of meetings from it to the quest's thing.
  claim if @quest is some(quest) { leads(@ride.morning.value, @ride.thing, @way, quest.thing) }
  claim if @quest is some(quest) { quest.is_fair(@ride.morning.value) }

// A morning begins on the first bowl of noodles, just as it's being served.
pub fn first_noodles(day: Int) -> Ride {
  claim result.morning.value == market.simulate(day)

  morning = market.simulate(day)
  bowls = Thing.all.filter(thing => thing.kind == :bowl)
  servings =
    bowls.filter_map(bowl => morning.handovers(bowl).get(1).map(beat => (bowl, middle_of(beat))))
  (bowl, time) = servings.min_by(serving => serving.1) else (bowls[0], 0)
  Ride(Frozen.of(morning), bowl, time)
}

// All that can be ridden on a morning. This doesn't give out the morning, so it can't open one.
pub fn reachable_on(day: Int) -> List<Thing> { first_noodles(day).reachable() }

pub fn Game.new(take ride: Ride) -> Game { Game { ride, quest: none, way: [] } }

pub fn Game.seek(edit self, time: Time) {
  claim @ride.time == time and @ride.thing == old @ride.thing
  claim identical(@ride.morning, old @ride.morning)

  @ride.seek(time)
}

// Running the clock to any other time, and then back again, changes nothing at all.
pub fn rewinds_exactly(game: Game, elsewhere: Time) -> ProofOnly<Bool> {
  claim result

  var rewound = copy game
  rewound.seek(elsewhere)
  rewound.seek(game.ride.time)
  proof_only(identical(rewound, game))
}

pub fn Game.hop(edit self, onto: Thing) {
  claim @ride.thing == if old @ride.is_meeting(onto) { onto } else { old @ride.thing }
  claim identical(@ride.morning, old @ride.morning) and @quest == old @quest

  back = Hop { beat: beat_at(@ride.time), from: onto, onto: @ride.thing }
  if not @ride.hop(onto) { return }
  quest = @quest else return

  // A hop can be undone, so the old way with one hop back in front of it is still a way.
  proof chains.lead_in(@ride.morning.value, back, @way, quest.thing)
  @way.insert(0, back)

  // There may be a shorter one.
  @way = way_to(@ride, quest.thing)
}

// Begins a new journey from where the camera is, with a quest if there's one that it can reach.
pub fn Game.set_quest(edit self, themes: [Theme], traced: [Thing], stale: [Thing]) {
  claim @ride.thing == old @ride.thing and @ride.time == old @ride.time
  claim identical(@ride.morning, old @ride.morning)
  claim if @quest is some(quest) { themes.has(quest.theme) and not quest.is_answered(@ride) }
  claim if @quest is some(quest) and traced.has(quest.thing) {
    every other: Thing {
      traced.has(other) or not quests.can_ask_about(@ride, quest.theme, other)
    }
  }

  claim if @quest is none {
    every theme in themes { not quests.can_ask(@ride, theme) }
  }

  @ride = Ride(@ride.morning, @ride.thing, @ride.time)
  @quest = quests.choose(@ride, themes, traced, stale)
  @way = if @quest is some(quest) { way_to(@ride, quest.thing) } else { [] }
}

fn way_to(ride: Ride, thing: Thing) -> List<Hop> {
  proved require quests.is_reachable(ride, thing)
  claim leads(ride.morning.value, ride.thing, result, thing)

  find_chain(ride.morning.value, ride.thing, thing, beat_at(ride.time))
    else panic("find_chain is proved to find a chain whenever there is one")
}

// What to do next for the quest, or for a lead.
pub type Step = go_to(Hop) | hop(Thing) | run(Direction)

pub fn Game.next_step(self) -> Step? {
  // A hint can always be followed.
  claim match result {
    none => @quest is none
    some(:hop(thing)) => @ride.is_meeting(thing)
    some(:go_to(hop)) => @ride.morning.meet(hop.beat, @ride.thing, hop.onto)
    some(:run(direction)) =>
      @quest is some(asked) and asked.thing == @ride.thing and asked.theme.direction == direction
  }

  quest = try @quest
  next = @way.first() else return Step.run(quest.theme.direction)
  proof chains.starts_with_a_meeting(@ride.morning.value, @ride.thing, @way, quest.thing)
  step_toward(@ride, next)
}

// Any meeting of the two things will do for the hop.
pub fn step_toward(ride: Ride, next: Hop) -> Step {
  if ride.is_meeting(next.onto) { Step.hop(next.onto) } else { Step.go_to(next) }
}
