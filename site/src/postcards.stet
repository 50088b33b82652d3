// A postcard is the keepsake of a quest that's been answered.
import ./cast { Person }
import ./game { Game }
import ./journeys { Strand }
import ./morning { Morning }
import ./quest_words
import ./quests { Quest, Theme }
import ./things { Thing }

pub data Postcard {
  day: Int,
  theme: Theme,
  thing: Thing,
  answer: Person,
  solution: Text,
  provenance: Text,
  strands: List<Strand>,
  par: Int,
}

pub fn Postcard.hops(self) -> Int { @strands.size - 1 }

// The postcard is about this quest, and names the person who answers it on this morning.
pub spec fn Postcard.answers(self, quest: Quest, morning: Morning) -> Bool {
  @theme == quest.theme
    and @thing == quest.thing
    and @par == quest.par
    and @answer == quest.answer(morning)
}

// The postcard for the game's quest, if the camera has reached the answer.
pub fn earned(game: Game, day: Int) -> Postcard? {
  claim (result is not none) == (game.quest is some(asked) and asked.is_answered(game.ride))
  claim if result is some(postcard) {
    postcard.day == day
      and game.quest is some(asked)
      and postcard.answers(asked, game.ride.morning.value)
  }

  // Nobody is told an answer that the camera hasn't come to.
  claim if result is some(postcard) {
    postcard.thing == game.ride.thing and game.ride.is_with(postcard.answer)
  }

  quest = try game.quest
  if not quest.is_answered(game.ride) { return none }
  proof quests.is_never_answered_early(quest, game.ride)
  morning = game.ride.morning.value
  Postcard {
    day,
    theme: quest.theme,
    thing: quest.thing,
    answer: quest.answer(morning),
    solution: quest_words.solution(quest, morning),
    provenance: quest_words.provenance(quest, morning),
    strands: journeys.strands(game.ride),
    par: quest.par,
  }
}
