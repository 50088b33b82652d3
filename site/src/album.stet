// The scrapbook as it's shown: this morning's stamps, and a dialog with every postcard.
import icons { Icon }
import ./art/person { Portrait }
import ./art/thing { Badge }
import ./chart { Chart }
import ./field_notes
import ./leaflet { Leaflet }
import ./note_keeping
import ./play
import ./playback
import ./postcards { Postcard }
import ./quest_card { Answer }

pub view Album() {
  var is_open = false
  live all = play.book.postcards

  <section class="paper album">
    <div class="stamps" aria-hidden="true">
      for postcard in @all.filter(it => it.day == play.day) key postcard.theme {
        <span class="stamp earned"><Portrait person={postcard.answer}/></span>
      }
      for _ in play.themes_left { <span class="stamp">"?"</span> }
    </div>
    <div class="books">
      <button
        class="open-scrapbook"
        on.click={
          playback.pause()
          note_keeping.log_older_journeys()
          @is_open = true
        }
      >
        <Icon name={icons.book_open}/>
        "Scrapbook ({@all.size})"
      </button>
      <button class="open-notes" on.click={field_notes.open()}>
        <Icon name={icons.notebook_pen}/>
        "Field notes ({play.noted.ridden.size} of {play.reachable.size})"
      </button>
    </div>
  </section>
  if @is_open {
    <Leaflet title="Scrapbook of journeys" is_wide={true} on.close={@is_open = false}>
      if not note_keeping.seals.is_empty() {
        <ul class="seals">
          for day in note_keeping.seals { <Seal day={day}/> }
        </ul>
      } else if @all.is_empty() {
        <p>"There's nothing here yet. Answer a quest, and its journey is pasted in."</p>
      }
      <div class="postcards">
        for n, postcard in @all.sorted_by(it => -it.day) key n { <Pasted postcard={postcard}/> }
      </div>
    </Leaflet>
  }
}

view Seal(day: Int) {
  <li class="seal">
    <Icon name={icons.award}/>
    <strong>"Rode everything"</strong>
    <span>"Morning {day}"</span>
  </li>
}

view Pasted(postcard: Postcard) {
  <article class="paper postcard">
    <p class="eyebrow">
      "Morning {postcard.day} · {postcard.hops().with_noun("hop", "hops")}"
      if postcard.hops() == postcard.par { <span class="shortest">" ★ shortest way"</span> }
    </p>
    <h3>{postcard.theme.question}</h3>
    <Answer postcard={postcard}/>
    <Chart strands={postcard.strands}/>
    <ol class="ridden">
      for n, strand in postcard.strands key n {
        <li><Badge thing={strand.thing}/> {strand.thing.title}</li>
      }
    </ol>
  </article>
}
