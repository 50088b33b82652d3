import widgets/tooltips
import ./dock { Dock }
import ./notebook { Notebook }
import ./play
import ./stage { Stage }

view Page() {
  <main class="market light">
    <header class="masthead"><h1>"Follow the " <em>"Noodle Bowl"</em></h1></header>
    <Stage ride={play.camera} is_gliding={play.glide.running} on.hop={play.hop(value)}/>
    <Dock/>
    <Notebook/>
    <tooltips.Tooltips/>
  </main>
}
