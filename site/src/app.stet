// A floating market, seen by a camera that can only ride on things.
import icons { Icon }
import widgets/shortcuts
import widgets/toasts
import widgets/tooltips
import ./dock { Dock }
import ./field_notes { FieldNotes }
import ./game
import ./help { Help }
import ./keys { Action }
import ./market
import ./play
import ./playback
import ./shelf
import ./sidebar { Sidebar }
import ./stage { Stage }
import ./visit { Visit }

// A morning is opened only as the page loads, or by "Begin the next morning". Every other handler
// has to go through Visit's methods, which keep the morning and move the camera only at a meeting.
claim never uses market.simulate except [Visit.new, game.reachable_on]
claim never uses Visit.new except [play.visit, play.next_morning]
claim never uses play.next_morning except [sidebar.Farewell]

// The page saves only by adding to the scrapbook or the logbook, so no handler can replace them.
claim never uses Storage.set except [shelf.add, shelf.add_to_log]

// A toast that's shown this way can't be taken back, so it could outlast what it's about.
claim never uses toasts.show

var listener = shortcuts.Listener()
var shows_help = false

fn perform(wanted: Action) {
  match wanted {
    :run(direction) => playback.toggle(direction)
    :hop => Window.focus_match(".hop", 0)
    :guide => play.set_guided(not play.is_guided)
    :notes => field_notes.open()
    :help => show_help()
  }
}

fn show_help() {
  playback.pause()
  @shows_help = true
}

view Page() {
  <main
    class="market light"
    on.keydown={
      if not event.repeat and @listener.press(event, keys.commands) is some(id) { perform(id) }
    }
  >
    <header class="masthead">
      <h1>"Follow the " <em>"Noodle Bowl"</em></h1>
      <button
        class="ghost icon"
        aria-label="How to play"
        data-tip="How to play"
        on.click={show_help()}
      >
        <Icon name={icons.circle_question_mark}/>
      </button>
      <p class="wide-only">
        "Your camera can only ride on things. When two meet in someone's hands, hop across, and run time either way."
      </p>
    </header>
    <Stage ride={play.camera} is_gliding={playback.glide.running} on.hop={play.hop(value)}/>
    <Dock/>
    <Sidebar/>
    <FieldNotes/>
    if @shows_help { <Help on.close={@shows_help = false}/> }
    <toasts.ToastList/>
    <tooltips.Tooltips popup_class="click-through"/>
  </main>
}
