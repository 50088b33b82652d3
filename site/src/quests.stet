// A quest asks where one thing came from, or where it ends up. It's answered by getting onto that
// thing, and riding it to that end of its morning.
import ./cast { Person }
import ./chains { Hop, find_chain, leads }
import ./clock { Direction, beat_at, middle_of }
import ./morning { Beat, Morning, beats }
import ./ride { Ride }
import ./things { Thing }

// A morning has one quest on each theme, in this order. `hops` is how far off it should be.
pub table Theme | question: Str                  | direction: Direction | hops: Int {
  garnish       | "Who grew the garnish?"        | :backward            | 1
  coin          | "Where does the money go?"     | :forward             | 1
  potter        | "Who made the bowl?"           | :backward            | 2
  truth         | "What really happened?"        | :backward            | 2
  flower        | "Who keeps the lotus?"         | :forward             | 2
  tall_tale     | "How tall does the tale grow?" | :forward             | 3
}

pub fn Theme.suits(self, morning: Morning, thing: Thing) -> Bool {
  handovers = morning.handovers(thing).size
  match self {
    // It's only a garnish once it has passed a grocer and a cook, and gone into a bowl.
    :garnish => thing.kind.is_garnish() and handovers >= 3
    :coin => thing.kind == :coin and handovers >= 2
    :truth | :tall_tale => thing.kind == :rumor and handovers >= 3
    :potter => thing.kind == :bowl and handovers >= 2
    :flower => thing.kind == :flower and handovers >= 2
  }
}

// `clue` is a meeting at which the thing can be boarded, and `par` is the fewest hops to get there.
pub data Quest { theme: Theme, thing: Thing, clue: Hop, par: Int }

// The quest's thing suits its question, and its clue names a meeting that really happens.
pub spec fn Quest.is_fair(self, morning: Morning) -> Bool {
  @theme.suits(morning, @thing)
    and @clue.onto == @thing
    and morning.meet(@clue.beat, @clue.from, @thing)
}

// Some other thing suits the theme, and a chain of meetings leads to it.
pub spec fn can_ask(ride: Ride, theme: Theme) -> Bool {
  any thing: Thing { can_ask_about(ride, theme, thing) }
}

pub spec fn can_ask_about(ride: Ride, theme: Theme, thing: Thing) -> Bool {
  theme.suits(ride.morning.value, thing) and thing != ride.thing and is_reachable(ride, thing)
}

// A quest on the first of these themes that has one. Above all, it prefers one whose thing isn't
// `traced`. Next comes one that leaves some riding to do after the last hop, and then one whose
// thing isn't `stale`.
pub fn choose(ride: Ride, themes: [Theme], traced: [Thing], stale: [Thing]) -> Quest? {
  claim if result is some(quest) {
    is_reachable(ride, quest.thing) and quest.thing != ride.thing
  }

  claim if result is some(quest) {
    themes.has(quest.theme) and quest.is_fair(ride.morning.value)
  }

  claim if result is some(quest) and traced.has(quest.thing) {
    every other: Thing {
      traced.has(other) or not can_ask_about(ride, quest.theme, other)
    }
  }

  claim if result is none {
    every theme in themes { not can_ask(ride, theme) }
  }

  for theme in themes {
    quests = Thing.all.filter_map(thing => quest_for(ride, theme, thing))
    prove every other: Thing {
      if can_ask_about(ride, theme, other) { quests.any(quest => quest.thing == other) }
    }

    best = quests.min_by(
      quest => (
        traced.has(quest.thing),
        quest.is_given_away(ride.morning.value),
        stale.has(quest.thing),
        (quest.par - theme.hops).abs(),
        (quest.clue.beat - beat_at(ride.time)).abs(),
      )
    )
    if best is not none { return best }
  }

  none
}

pub spec fn is_reachable(ride: Ride, thing: Thing) -> Bool {
  any hops: List<Hop> { leads(ride.morning.value, ride.thing, hops, thing) }
}

fn quest_for(ride: Ride, theme: Theme, thing: Thing) -> Quest? {
  claim if result is some(quest) {
    is_reachable(ride, quest.thing) and quest.thing != ride.thing
  }

  claim if result is some(quest) { quest.theme == theme and quest.is_fair(ride.morning.value) }
  claim if result is some(quest) { quest.thing == thing }
  claim if result is none { not can_ask_about(ride, theme, thing) }

  if not theme.suits(ride.morning.value, thing) { return none }
  chain = try find_chain(ride.morning.value, ride.thing, thing, beat_at(ride.time))
  Quest { theme, thing, clue: try chain.last(), par: chain.size }
}

// The handover that shows the answer, which is the thing's first or its last.
pub fn Quest.answering_beat(self, morning: Morning) -> Beat? {
  handovers = morning.handovers(@thing)
  if @theme.direction == :backward { handovers.first() } else { handovers.last() }
}

fn Quest.is_given_away(self, morning: Morning) -> Bool { @answering_beat(morning) == @clue.beat }

// Who holds the thing at dawn, or at closing time.
pub fn Quest.answer(self, morning: Morning) -> Person {
  morning.after(if @theme.direction == :backward { 0 } else { beats }).holder(@thing)
}

// The camera is on the thing, which changes hands no more between here and that end of the morning.
pub fn Quest.is_answered(self, ride: Ride) -> Bool {
  ride.thing == @thing and ride.morning.handovers(@thing).all(beat => match @theme.direction {
    :backward => ride.time <= middle_of(beat)
    :forward => ride.time >= middle_of(beat)
  })
}

// So a chain to the quest's thing is a chain to its answer. Riding that thing to the end of the
// morning always answers the quest, in the boat of the very person who's named.
pub proof fn ends_with_the_answer(quest: Quest, ride: Ride) {
  require ride.thing == quest.thing
  require ride.time == if quest.theme.direction == :backward { 0 } else { clock.closing }

  claim quest.is_answered(ride)
  claim ride.holder() == quest.answer(ride.morning.value)
}

// A quest never counts as answered too soon. The person who's named has the camera's thing, or is
// handing it over at this very moment.
pub proof fn is_never_answered_early(quest: Quest, ride: Ride) {
  require quest.is_answered(ride)

  claim ride.thing == quest.thing and ride.is_with(quest.answer(ride.morning.value))

  beat = beat_at(ride.time)
  if quest.theme.direction == :backward {
    passed = if ride.time <= middle_of(beat) { beat } else { beat + 1 }
    morning.stays_put(ride.morning.value, ride.thing, 0, passed)
  } else {
    passed = if ride.time < middle_of(beat) { beat } else { beat + 1 }
    morning.stays_put(ride.morning.value, ride.thing, passed, beats)
  }
}
