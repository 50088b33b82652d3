// The field notes as they're shown: the things that she knows of, and a page about the chosen one.
import icons { Icon }
import ./art/thing { Badge }
import ./clock { middle_of }
import ./landmarks
import ./leaflet { Leaflet }
import ./morning { Beat }
import ./play
import ./playback
import ./things { Kind, Thing }

// The notes are open for as long as a thing is chosen in them.
var chosen: Thing? = none

pub fn open() {
  playback.pause()
  @chosen = play.camera.thing
}

// Both ways out move the focus. It would otherwise go back to the notes' button, which may be far
// from what she needs next, and scroll a phone down to it.
fn close_and_lead_to(thing: Thing) {
  @chosen = none
  play.lead_to(thing)
  landmarks.turn_to(:lead, focus: :lead)
}

fn close_and_go_to(thing: Thing, beat: Beat) {
  @chosen = none
  play.go_to_meeting(thing, beat)
  landmarks.turn_to(:stage, focus: :hops)
}

pub view FieldNotes() {
  if @chosen is some(thing) {
    <Leaflet title="Field notes" is_wide={true} on.close={@chosen = none}>
      <Pages subject={thing}/>
    </Leaflet>
  }
}

table heading(kind: Kind) -> Str {
  :bowl   => "Bowls"
  :lime   => "Limes"
  :chili  => "Chilies"
  :basil  => "Basil"
  :coin   => "Coins"
  :rumor  => "Rumors"
  :flower => "Lotuses"
  :drink  => "Drinks"
}

view Pages(subject: Thing) {
  live known = Thing.all.filter(thing => play.noted.standing(thing) != :unknown)

  <div class="field-notes">
    <div class="index" role="radiogroup" aria-label="Things">
      for kind in Kind.all {
        things = @known.filter(thing => thing.kind == kind)
        if things.is_empty() { continue }
        <section>
          <h3 class="eyebrow">{heading(kind)}</h3>
          <div class="entries">
            for thing in things { <Entry thing={thing}/> }
          </div>
        </section>
      }
    </div>
    <Details key={subject} thing={subject}/>
  </div>
}

view Entry(thing: Thing) {
  live standing = play.noted.standing(thing)
  live is_in_clue = play.found is none
    and play.game.quest is some(quest)
    and (thing == quest.thing or thing == quest.clue.from)

  <label class="entry {@standing.name}">
    <input
      type="radio"
      name="thing"
      value={thing.name}
      checked={@chosen == thing}
      autofocus={@chosen == thing}
      data-allow-double-press=""
      on.change={@chosen = thing}
    />
    <Badge thing={thing}/>
    <span><span class="name">{thing.title}</span> " " <small>{@standing.name}</small></span>
    if @is_in_clue {
      <span class="flag"><Icon name={icons.flag}/> " clue"</span>
    }
  </label>
}

view Details(thing: Thing) {
  <section class="paper details" aria-label="About the {thing.title}">
    <h3 class="subject"><Badge thing={thing}/> "The {thing.title}"</h3>
    if thing == play.camera.thing {
      <p class="distance">"You're on it."</p>
    } else {
      <Way to={thing}/>
    }
    <h4 class="eyebrow">"Noted meetings"</h4>
    <ol class="meetings">
      for beat in play.noted.meetings(thing) { <Meeting thing={thing} beat={beat}/> }
    </ol>
  </section>
}

view Way(to: Thing) {
  if play.noted.way(play.camera.thing, to) is some(hops) {
    <div class="distance">
      <strong>"{hops.size.with_noun("hop", "hops")} away"</strong>
      <button class="primary" on.click={close_and_lead_to(to)}>"Lead me there"</button>
    </div>
    <ol class="way">
      for hop in hops key hop.onto { <li><Line beat={hop.beat} things={[hop.onto]}/></li> }
    </ol>
  } else {
    <p class="distance">"Your notes hold no way there yet."</p>
  }
}

view Meeting(thing: Thing, beat: Beat) {
  <li>
    <button
      class="go"
      aria-label="Go to the {thing.title} at {clock.label(middle_of(beat))}"
      aria-describedby="meeting-{beat}"
      disabled={not play.reachable.has(thing)}
      on.click={close_and_go_to(thing, beat)}
    >
      <span class="line" id="meeting-{beat}">
        <Line beat={beat} things={play.noted.morning.met_by(beat, thing)}/>
      </span>
      <Icon name={icons.arrow_right}/>
    </button>
  </li>
}

view Line(beat: Beat, things: [Thing]) {
  <time>{clock.label(middle_of(beat))}</time>
  <span class="company">
    for thing in things { <span><Badge thing={thing}/> " {thing.title}"</span> }
  </span>
}
