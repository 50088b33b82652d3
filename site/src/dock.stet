// The controls below the picture: what the camera is on, what it can hop onto, and the clock.
import icons { Icon }
import page
import ./art/thing { Badge }
import ./clock { Direction }
import ./game { Step }
import ./landmarks { Landmark }
import ./play
import ./playback
import ./timeline { Timeline }
import ./words

pub view Dock() {
  <section class="dock" aria-label="Camera">
    <div class="meeting">
      <div class="riding" aria-live="polite">
        <Badge thing={play.camera.thing}/>
        <div>
          <h2>"Riding the {play.camera.thing.title}"</h2>
          <p>{words.whereabouts(play.camera)}</p>
        </div>
      </div>
      <Hops/>
    </div>
    <div class="transport">
      <Run direction={:backward}/>
      <Timeline/>
      <Run direction={:forward}/>
    </div>
  </section>
}

view Hops() {
  live others = play.camera.within_reach()

  <div class="hops" id={Landmark.hops.name} tabindex="-1">
    <p>
      if @others.is_empty() { "Nothing to hop onto here." } else { "Hop onto" }
    </p>
    for other in @others {
      <button
        class="hop"
        class.hinted={play.hint == Step.hop(other)}
        aria-label="Hop onto the {other.title}"
        on.click={play.hop(other)}
      >
        <Badge thing={other}/>
        {other.title}
      </button>
    }
    if play.hint is some(:hop(lit)) { <ScrollToLitHop key={(lit, @others)}/> }
  </div>
}

// This scrolls only the row, where `scroll_into_view` would move an upright phone's whole page.
view ScrollToLitHop() {
  task follow {
    await page.watch_rect(".hops", rect => {
      row = rect else return
      start = page.rect(".hops > p") else return
      lit = page.rect(".hop.hinted") else return
      left = lit.x - start.x - (row.width - lit.width) / 2.0
      Window.scroll(Landmark.hops.name, left.to_int_clamped(), 0)
    })
  }
}

view Run(direction: Direction) {
  <button
    class="run primary"
    class.hinted={play.hint == Step.run(direction) and playback.heading is none}
    disabled={play.camera.next_stop(direction) == play.camera.time}
    on.click={playback.toggle(direction)}
  >
    if playback.heading == direction {
      <Icon name={icons.pause}/>
      "Pause"
    } else if direction == :backward {
      <Icon name={icons.rewind}/>
      "Rewind"
    } else {
      "Forward"
      <Icon name={icons.fast_forward}/>
    }
  </button>
}
