// The quest that the camera is on, and then its answer.
import icons { Icon }
import ./art/person { Portrait }
import ./art/thing { Badge }
import ./play
import ./postcards { Postcard }
import ./quest_words
import ./quests { Quest, Theme }

pub view QuestCard(quest: Quest) {
  <section
    class="paper quest"
    class.solved={play.found is not none}
    aria-live="polite"
    tabindex="-1"
  >
    <p class="eyebrow">"Morning {play.day} · Quest {Int(quest.theme) + 1} of {Theme.all.size}"</p>
    <h2>{quest.theme.question}</h2>
    if play.found is some(postcard) {
      <Answer postcard={postcard}/>
      <button class="primary" on.click={play.next_quest()}>
        if play.themes_left.is_empty() { "Finish the morning" } else { "Next quest" }
        <Icon name={icons.arrow_right}/>
      </button>
    } else {
      <Clue quest={quest}/>
    }
  </section>
}

view Clue(quest: Quest) {
  live hops = play.game.way.size

  <div class="pictured clue">
    <Badge thing={quest.thing}/>
    <p>{quest_words.clue(quest)}</p>
  </div>
  if quest_words.overheard(quest, play.camera.morning.value) is some(rumor) {
    <p class="overheard">"“{rumor}”"</p>
  }
  <div class="progress">
    <strong>
      if @hops == 0 { "You're on it!" } else { "{@hops.with_noun("hop", "hops")} away" }
    </strong>
    <label>
      <input
        type="checkbox"
        role="switch"
        checked={play.is_guided}
        on.change={play.set_guided(checked)}
      />
      "Show the way"
    </label>
  </div>
  if play.quest_step is some(step) { <p class="hint">{quest_words.hint(step)}</p> }
}

pub view Answer(postcard: Postcard) {
  <div class="pictured">
    <Portrait person={postcard.answer}/>
    <p class="solution">{postcard.solution}</p>
  </div>
  <p class="provenance">{postcard.provenance}</p>
}
