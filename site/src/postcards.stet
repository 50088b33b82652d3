// A postcard is the keepsake of a quest that's been answered.
import ./cast { Person }
import ./game { Game }
import ./journeys { Strand }
import ./quest_words
import ./quests { Theme }
import ./things { Thing }

pub data Postcard {
  day: Int,
  theme: Theme,
  thing: Thing,
  answer: Person,
  solution: Text,
  provenance: Text,
  strands: List<Strand>,
  par: Int,
}

pub fn Postcard.hops(self) -> Int { @strands.size - 1 }

// The postcard for the game's quest, if the camera has reached the answer.
pub fn earned(game: Game, day: Int) -> Postcard? {
  quest = try game.quest
  if not quest.is_answered(game.ride) { return none }
  morning = game.ride.morning.value
  Postcard {
    day,
    theme: quest.theme,
    thing: quest.thing,
    answer: quest.answer(morning),
    solution: quest_words.solution(quest, morning),
    provenance: quest_words.provenance(quest, morning),
    strands: journeys.strands(game.ride),
    par: quest.par,
  }
}
