// The column beside the picture.
import ./album { Album }
import ./chart { Chart }
import ./journeys
import ./landmarks { Landmark }
import ./play
import ./quest_card { QuestCard }
import ./quest_words

pub view Sidebar() {
  <aside class="sidebar" id={Landmark.sidebar.name} tabindex="-1">
    <Lead/>
    if play.game.quest is some(quest) { <QuestCard quest={quest}/> } else { <Farewell/> }
    <Journey/>
    <Album/>
  </aside>
}

view Lead() {
  destination = play.destination else return
  way = play.lead_way else return

  <section class="paper lead" id={Landmark.lead.name} aria-live="polite" tabindex="-1">
    <h2>"Leading to the {destination.title}: {way.size.with_noun("hop", "hops")}"</h2>
    <button class="small" on.click={play.stop_leading()}>"Stop"</button>
    if play.hint is some(step) { <p class="hint">{quest_words.hint(step)}</p> }
  </section>
}

view Farewell() {
  <section class="paper farewell">
    <p class="eyebrow">"Morning {play.day}"</p>
    <h2>
      match play.outlook {
        :all_answered => "Every question answered"
        :another_quest => "There's another question"
        :after_a_hop | :out_of_reach => "No more quests lead from here"
      }
    </h2>
    if play.outlook == :another_quest {
      <button class="primary" on.click={play.next_quest()}>"Next quest"</button>
    } else {
      <p>
        if play.outlook == :after_a_hop {
          "But there's one about the {play.camera.thing.title}. Hop onto something else to hear it."
        } else {
          "Stay and drift for as long as you like. Next morning the same people are back, and it all goes differently."
        }
      </p>
      <button class="primary" on.click={play.next_morning()}>"Begin the next morning"</button>
    }
  </section>
}

view Journey() {
  live strands = journeys.strands(play.camera)

  <section class="paper journey">
    <h2 class="eyebrow">"Your journey · {(@strands.size - 1).with_noun("hop", "hops")}"</h2>
    <Chart strands={@strands}/>
  </section>
}
