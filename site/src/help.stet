import widgets/shortcuts
import ./art/thing { Badge }
import ./keys
import ./leaflet { Leaflet }
import ./things { Thing }

pub view Help(on.close) {
  <Leaflet title="How to play" is_wide={false} on.close={on.close()}>
    <Tip thing={:blue_bowl} title="Ride.">
      "The camera is stuck to one thing, and goes wherever it goes. Forward and Rewind take it to the next time that it changes hands."
    </Tip>
    <Tip thing={:plump_lime} title="Hop.">
      "When things meet in someone's hands, you can hop from one to another. The marks above the timeline show what yours will meet."
    </Tip>
    <Tip thing={:hat_rumor} title="Find out.">
      "Each quest asks where a thing came from, or where it ends up. Hop your way onto it and ride it there, and the journey goes in your scrapbook."
    </Tip>
    <Tip thing={:gold_coin} title="Look it up.">
      "Your field notes have every meeting of each thing that you've ridden this morning. Choose a thing in them, and “Lead me there” lights the way. Or press one of its meetings, to go straight there."
    </Tip>
    <shortcuts.Sheet commands={keys.commands}/>
  </Leaflet>
}

view Tip(thing: Thing, title: Str, children: view()) {
  <div class="tip">
    <Badge thing={thing}/>
    <p><strong>"{title} "</strong> children()</p>
  </div>
}
