// What the page says about a quest.
import ./clock { middle_of }
import ./game { Step }
import ./morning { Morning }
import ./quests { Quest }
import ./rumors

pub fn clue(quest: Quest) -> Text {
  time = clock.label(middle_of(quest.clue.beat))
  which_way = if quest.theme.direction == :backward {
    "back to where it came from"
  } else {
    "on to where it ends up"
  }

  "The {quest.thing.title} meets the {quest.clue.from.title} at {time}. Ride it {which_way}."
}

// If the quest is about a rumor, this is how it's told at the other end from the answer.
pub fn overheard(quest: Quest, morning: Morning) -> Text? {
  times_told = if quest.theme == :truth { morning.handovers(quest.thing).size } else { 1 }
  rumors.wording(quest.thing, times_told)
}

pub fn hint(step: Step) -> Text {
  match step {
    :go_to(hop) => "Go to {clock.label(middle_of(hop.beat))}, to meet the {hop.onto.title}."
    :hop(thing) => "Hop onto the {thing.title}."
    :run(:backward) => "Rewind to its first handover."
    :run(:forward) => "Go forward to its last handover."
  }
}

pub fn solution(quest: Quest, morning: Morning) -> Text {
  (who, what) = (quest.answer(morning).title, quest.thing.title)
  sentence = match quest.theme {
    :garnish => "{who} grew the {what}."
    :coin => "The {what} ends up with {who}."
    :truth => "{who} started it, and only said:"
    :potter => "{who} made the {what}."
    :flower => "{who} takes the {what} home."
    :tall_tale => "By the time it reaches {who}:"
  }

  times_told = if quest.theme == :truth { 1 } else { morning.handovers(quest.thing).size }
  if rumors.wording(quest.thing, times_told) is some(rumor) {
    "{sentence} “{rumor}”"
  } else {
    sentence
  }
}

// Everyone who holds the quest's thing, from dawn to closing time.
pub fn provenance(quest: Quest, morning: Morning) -> Text {
  var names: Text = morning.giver(0, quest.thing).title
  for beat in morning.handovers(quest.thing) {
    names += " → {morning.taker(beat, quest.thing).title}"
  }

  names
}
