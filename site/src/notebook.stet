// The column beside the picture.
import ./chart { Chart }
import ./journeys
import ./play

pub view Notebook() {
  <aside class="notebook"><Journey/></aside>
}

view Journey() {
  live strands = journeys.strands(play.camera)

  <section class="note journey">
    <h2 class="eyebrow">"Your journey · {(@strands.size - 1).with_noun("hop", "hops")}"</h2>
    <Chart strands={@strands}/>
  </section>
}
