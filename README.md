# Follow the Noodle Bowl

A morning at a floating market, seen by a camera that can only ride on things. Sixteen boats trade
limes, coins, bowls and gossip from 6:00 to 9:00. You start on a bowl of noodles.

- **Forward** and **Rewind** (→ and ←) carry you to the next time that your thing changes hands.
  You can also drag the timeline, or press one of the marks above it.
- When things meet in someone's hands, **hop** onto another, by its button or in the picture.
- A morning has up to six **quests**, such as finding who grew the garnish, or what really happened
  before a rumor grew. "Show the way" lights up the button to press next.
- Each answer pastes a postcard of the journey into your **scrapbook**. After the last quest, there's
  a new morning.
- Your **field notes** (N) have every meeting of every thing that you've ridden, and can lead you to
  any thing in them. Press a meeting there to go straight to it.

The scrapbook, the notes and the morning's number are kept in your browser. A reload puts you back
on that morning's first bowl, with a fresh quest on the first question that you haven't answered, so
an unfinished journey isn't kept. If your device asks for reduced motion, the clock jumps from stop
to stop.

If the browser crashes, the latest postcards and notes come back a moment after the page opens, so
it may first ask a question that you've already answered. So may a second tab. A question keeps the
first postcard that it got.

It's written in Stet, whose pages are experimental, and it has been tried only in Chromium.

    stet run --watch    # serves the page
    stet prove          # proves the claims
    stet test --scripts # runs the tests
    stet release        # writes the site to site/dist

## Field notes

- **What's noted.** A thing is *ridden* once the camera has been on it that morning, the first bowl
  too. Each of its meetings is *noted* at once, and whole. The other things in noted meetings are
  *seen*, and the rest are unknown. Clues and hints add nothing, and the notes never shrink.
- **The notes** pause the clock. Their button counts the things ridden, out of all that can be
  reached from the first bowl. They show ridden and seen things by kind, and the chosen one's noted
  meetings in order of time. They name no people and no unknown things. The clue's things are
  flagged for as long as the clue shows, so not once its quest is answered.
- **The way** to a thing has the fewest hops by noted meetings alone. Where two things have several
  noted meetings it names the earliest, but the hop's button is lit at any of them.
- **"Lead me there"** lights the button to press next, and moves neither camera nor clock. The way is
  worked out afresh after each hop, and when another tab adds to the notes, but never by the clock.
  So following it takes no more hops than it says, and fewer if a hop brings a short cut to light.
- **A lead** turns off "Show the way", and replaces any other. It ends on arrival, on Stop, on
  turning on "Show the way", on a reload, and with another quest or morning. It goes on past an
  answer, and past "Finish the morning", which begins neither.
- **Pressing a noted meeting** closes the notes, and puts her on the chosen thing with the clock
  stopped at that time, and the picture in sight. It happens at once, whatever her motion setting.
  The morning, which quest she's on and "Show the way" stay as they were. The focus goes to the row
  of hops. If she's already there, only the focus and the scrolling change.
- **She gets there by real hops,** over the things of the way, each at the noted meeting that's
  nearest to the pressed time. Every hop is in her journey, every thing on the way counts as ridden,
  and an answer that she comes to on the way is kept. A lead ends only if she ends up on its thing.
- **If the notes hold no way there,** as an older scrapbook's may not, she goes by the morning's
  shortest chain of meetings. If there's none, which takes a damaged save, its buttons are disabled.
- **Each morning has its own notes,** which outlast reloads and crashes, and two tabs' notes add up.
  The things in a morning's postcard journeys count as ridden. Riding all that can be reached earns
  the morning a "Rode everything" seal in the scrapbook, for good.
- Mornings, quests and postcards are the same whatever the notes hold.

## What the page shows

- **The clock** reads a meeting's time just when that meeting's hops are offered, however it came to
  stop. The slider stands at the minute that the clock reads.
- **Marks** run left to right in order of time, and none covers another, in any window from 320
  wide. Each has a stem to its time. A mark with room stays right above its time, and gives way only
  if the crowd beside it has nowhere else to go. If the row can't hold them all, they get narrower.
- **A window that's wider than tall,** from 667 by 375 up, shows the picture, Rewind, Forward, the
  timeline, the hop buttons and the question together. The picture has at least half its height. Hop
  buttons that don't fit scroll in their own row, which brings a lit one into sight. The column with
  the quest scrolls too, and goes back to its top for each new question, answer or lead, and on
  going to a meeting. A lead shows above the question. In an upright or narrower window, the parts
  are stacked.
- **"Found out!"** shows for the newest answer only. It goes after five seconds, or when you go on
  to the next quest or finish the morning. It stays at the top of the window, where the title is,
  however the page is scrolled. In any window from 320 wide, while the whole picture is in sight, it
  covers no button, no hop in the picture and none of the timeline. Over an open dialog, it's at the
  bottom, clear of Close.
- **At a meeting,** her thing and those that she can hop onto are in front of everything from other
  trades. A click on the middle of a ring hops onto that ring's thing.
- **In a high-contrast theme,** the lit button is filled with the theme's highlight color, where the
  focus is only an outline. The timeline's track has the color of text.
- **Every bubble** has its speaker's name. A garnish that's served with a bowl has that bowl's
  speaker and line, and only someone who's handing over a coin says a payer's line.
- **Every coin** has its own outline and emblem.

## Limits

- A scrapbook that can't be read isn't announced. The page carries on from its spare copy, or from
  an empty one if that can't be read either. Notes that can't be read begin again from the
  postcards' journeys, and their seals are lost.
- A browser has no lock on its storage, so if two tabs save within a few milliseconds, one's change
  may be lost.
- A quest stays as it was set. So a postcard that arrives later, from another tab or after a crash,
  can be about the same rumor.
- Seals that an older scrapbook's journeys earned appear a moment after it's first opened, since
  each of its mornings has to be simulated once.
- The clock reads a meeting's time for the whole handover, but an answer comes only at its middle.
  So if you pause just short of the middle, the clock shows the right time with no answer yet. The
  next press in that direction only finishes the handover, and the clock's reading doesn't change.
- A crash can reopen an earlier morning, until a reload brings back the latest.
- A scrapbook of a hundred mornings takes seconds to open.
- Very large text can overflow a small window.
- A morning's last hour may be quiet. On morning 2535, nothing changes hands after 8:11.

## The rules, and how they're kept

Two things *meet* when they pass between the same two people at the same time, in either direction.
Lying in the same boat isn't a meeting. A rumor is a thing too, held by the last person to hear it.
A *chain* is a series of meetings that leads from one thing to another, in any order of time.

The proofs are about the game underneath the page. **For every rule below, these are only tested:**
that a button or key does the right thing, what the page draws, says and lights up, and that things
are saved and loaded, with several tabs, a killed browser or an older scrapbook too. The last column
has what else is only tested.

| Rule | Proved | Only tested |
|-|-|-|
| Every thing has exactly one holder. | All morning, each thing is in one boat, and in no other. | That it's drawn once, in that boat, and moves without jumping. |
| Things change hands only between boats that touch. | The two boats lie still, next to each other in one lane, for the whole handover. | That two people do trade once both have reached the place that they agreed on. |
| Rewinding shows the very same morning. | A morning's number fixes all that happens in it. Moving the clock, hopping and setting a quest never change the morning. Moving the clock away and back leaves the camera and its quest as they were, though an answer that's found on the way is kept. | That the picture and its words are the same on the way back, on mornings 1 to 3. That a reload opens the same morning. |
| A quest is set only when a chain of meetings leads to the answer. | However far you stray, a chain leads from your thing to the quest's. The clue is a real meeting of the quest's thing, and every hint can be followed. Riding that thing to dawn or to closing time, as the quest asks, answers it. | That following the hints gets you there, by the fewest hops. The count of hops away, and "★ shortest way". |
| An answer is true, and has to be reached. | It's the person who holds the thing at dawn or at closing time, as the quest asks. It's earned only while you're on the thing, and that person holds it or is handing it over. Pressing a noted meeting can take you through that moment without showing it. | That the question asks about the right end of the morning, so that a gardener grew the garnish and a potter made the bowl. |
| The quests don't run out early. | A new quest is on a question that has no postcard that morning. One is set whenever a chain leads to another thing that suits such a question. The game knows when one is about your own thing, and has to wait for a hop. | Which things suit a question, and which is preferred. That mornings 1 to 100 have all six in order, with or without reloads, if you follow the hints. |
| A morning asks about one rumor twice only when no other could be asked about. | A new quest is about a thing that already has a postcard that morning only if no other thing could be asked about from where you are. That holds after a reload too. | That merely riding a rumor doesn't rule it out. That morning 714, where only one rumor suits, still gives six postcards. |
| The camera hops only at a meeting. | A hop succeeds just when the two things are meeting, and they're then in one boat or in two that touch. Every meeting allows a hop. Moving the clock and setting a quest leave you on your thing. | How long a meeting lasts. That nothing in the picture covers a hop. That your journey and its postcard have every hop. |
| The clock reads a meeting's time just when you can hop there. | That holds at every instant, for each meeting of your thing. | That the slider agrees with the clock. |
| The scrapbook only grows. | Pasting a postcard or beginning a morning keeps every earlier postcard, and never turns the scrapbook back to an earlier morning. Joining two copies gives a postcard for each question that either has answered, and no others. | That a save joins the new copy to the old. |
| The notes have every meeting of each ridden thing, and no other. | A tab counts a thing as ridden just when you've been on it since that tab opened the morning. A thing's noted meetings are exactly those that a ridden thing is at, in order of time. A thing is seen just when it isn't ridden, and meets one that is. It counts as reachable just when a chain leads to it from the first bowl. | Adding what was ridden before a reload, in another tab or in a postcard's journey. The two numbers on the button. That the notes make no difference to a quest. |
| The notes never shrink, and a seal is for good. | Riding more keeps every noted meeting. Adding to the notes removes no ridden thing and no seal, and leaves the other mornings alone. A morning is sealed just when its notes have every thing on its list of reachable ones. | That the right things, and the right list, go into the notes. Notes that can't be read are lost, as "Limits" says. |
| A lead uses only noted meetings, and arrives within the hops that it says. | A way is found whenever the notes hold one, and it's a shortest one by noted meetings. Its first hop can be made, and leaves a way that's a hop shorter. A stray hop still leaves a way. Asking for a lead moves nothing. Moving the clock doesn't end it, but arriving or another quest does. | That the way starts from your thing. That Stop and "Show the way" end a lead. |
| Going to a meeting arrives at it, and never changes the morning or the quest. | If any chain leads to the thing, you end up on it at that meeting's time. If none does, or you're already there, nothing moves. The morning and the quest are the same, nothing ridden is forgotten, and no answer is lost or given twice. A lead goes on unless you end up on its thing. If the notes hold a way, the planned hops are the fewest by noted meetings. | That the journey gains just those hops, and where each is made. That the clock stops, "Show the way" stays as it was, and the picture is in sight and matches the timeline's. |
| Only a payer says a payer's line. | The bubble has one of the payer's lines just when your thing is a coin that's changing hands. | That the speaker is the one who hands it over. That a served garnish has its bowl's line. |
| Every mark can be seen whole. | The marks' places are in order, inside the row and clear of each other. One is moved aside only if it's up against a neighbor or the row's end. They're narrowed only if they don't fit. | Measuring the row, and finding each time on it. Which of two marks gives way. That a press moves no mark. |

It's also proved that Forward and Rewind aim for the thing's very next handover, or else that end of
the morning, and that a running clock never passes the time that it's bound for. That it gets there
is only tested.

### Where the proofs stop

They reach as far as `Visit`, the one value that holds a tab's morning, camera, quest and answer,
what it has ridden and a lead's destination. The compiler also checks these limits on the page around it:

- Only a page load and "Begin the next morning" open a morning (app.stet).
- The picture can't read the real clock, random numbers or the state in play.stet (stage.stet and
  package.stet).
- Only `shelf.add` and `shelf.add_to_log` save or delete anything (app.stet).
- Nothing shows the kind of toast that can't be taken back (app.stet).

Within those limits, the page could still put back an old copy of its visit, forget to save, or draw
something that a view remembers by itself. Only the page tests would catch that.

A proof says nothing about a call that panics or never ends. The simulation is proved to end. That
it doesn't panic, and that the search for chains returns, are tested on mornings 1 to 100 and on
random ones. The ranges of numbers and indexes are checked at run time wherever they aren't proved.
Everything else is at most tested, including the market's customs and steering, and that hulls keep
clear of each other.

## The code

It's all in site/src.

| Part | Files |
|-|-|
| The rules | `morning`, `canal`, `clock`, `chains`, `ride`, `trip`, `quests`, `game`, `notes`, `visit`, `pressed_meeting` |
| The simulation | `market`, `dawn`, `deals`, `steering`, and the tables in `cast`, `things` and `rumors` |
| From the record to pictures and words | `geometry`, `scene`, `spacing`, `journeys`, `words`, `quest_words` |
| The state, and what's saved | `play`, `playback`, `note_keeping`, `postcards`, `scrapbook`, `logbook`, `shelf` |
| The views | `app`, `stage`, `dock`, `timeline`, `sidebar`, `quest_card`, `chart`, `album`, `field_notes`, `help`, `keys`, `leaflet`, `found_out`, `landmarks` and art/ |

The tests name events of several mornings, so a change to the simulation means updating them. The
timeline measures its row, so the page tests all need Chromium. They can't force colors, so
site/test/high_contrast.mjs drives Chromium itself, and reads the screen's pixels.

The page uses Stet's look, icons, dialog, toasts, tooltips and shortcuts. It leaves out
extra/zoomable, since a picture that could be panned would free the camera from its thing. The
notes' things are radio buttons and not an extra/tree_view, whose one thing to a row would show few
of the forty at once. Their meetings are a short list in a fixed order, so it's no extra/data_table.
