# Follow the Noodle Bowl

A morning at a floating market, seen by a camera that can only ride on things. Sixteen boats trade
limes, coins, bowls and gossip from 6:00 to 9:00. You start on a bowl of noodles.

- **Forward** and **Rewind** (→ and ←) carry you to the next time that your thing changes hands.
  You can also drag the timeline, or press one of the marks above it.
- When things meet in someone's hands, **hop** onto another, by its button or in the picture.
- A morning has up to six **quests**, such as finding who grew the garnish, or what really happened
  before a rumor grew. "Show the way" lights up the button to press next.
- Each answer pastes a postcard of the journey into your **scrapbook**. After the last quest, there's
  a new morning.
- Your **field notes** (N) have every meeting of every thing that you've ridden, and can lead you to
  any thing in them. Press a meeting there to go straight to it.

The scrapbook, the notes and the morning's number are kept in your browser. A reload puts you back
on that morning's first bowl, with a fresh quest on the first question that you haven't answered, so
an unfinished journey isn't kept. If your device asks for reduced motion, the clock jumps from stop
to stop.

If the browser crashes, the latest postcards and notes come back a moment after the page opens, so
it may first ask a question that you've already answered. So may a second tab. A question keeps the
first postcard that it got.

It's written in Stet, whose pages are experimental, and it has been tried only in Chromium.

    stet run --watch    # serves the page
    stet prove          # proves the claims
    stet test           # runs the tests
    stet release        # writes the site to site/dist

## Field notes

- **What's noted.** A thing is *ridden* once the camera has been on it that morning, the first bowl
  too. Each of its meetings is *noted* at once, and whole. The other things in noted meetings are
  *seen*, and the rest are unknown. Clues and hints add nothing, and the notes never shrink.
- **The notes** pause the clock. Their button counts the things ridden, out of all that can be
  reached from the first bowl. They show ridden and seen things by kind, and the chosen one's noted
  meetings in order of time. They name no people and no unknown things. The clue's things are
  flagged for as long as the clue shows, so not once its quest is answered.
- **The way** to a thing has the fewest hops by noted meetings alone. Where two things have several
  noted meetings it names the earliest, but the hop's button is lit at any of them.
- **"Lead me there"** lights the button to press next, and moves neither camera nor clock. The way is
  worked out afresh after each hop, and when another tab adds to the notes, but never by the clock.
  So following it takes no more hops than it says, and fewer if a hop brings a short cut to light.
- **A lead** turns off "Show the way", and replaces any other. It ends on arrival, on Stop, on
  turning on "Show the way", on a reload, and with another quest or morning. It goes on past an
  answer, and past "Finish the morning", which begins neither.
- **Pressing a noted meeting** closes the notes, and puts her on the chosen thing with the clock
  stopped at that time, and the picture in sight. It happens at once, whatever her motion setting.
  The morning, which quest she's on and "Show the way" stay as they were. The focus goes to the row
  of hops. If she's already there, only the focus and the scrolling change.
- **She gets there by real hops,** over the things of the way, each at the noted meeting that's
  nearest to the pressed time. Every hop is in her journey, every thing on the way counts as ridden,
  and an answer that she comes to on the way is kept. A lead ends only if she ends up on its thing.
- **If the notes hold no way there,** as an older scrapbook's may not, she goes by the morning's
  shortest chain of meetings. If there's none, which takes a damaged save, its buttons are disabled.
- **Each morning has its own notes,** which outlast reloads and crashes, and two tabs' notes add up.
  The things in a morning's postcard journeys count as ridden. Riding all that can be reached earns
  the morning a "Rode everything" seal in the scrapbook, for good.
- Mornings, quests and postcards are the same whatever the notes hold.

## What the page shows

- **Marks** run left to right in order of time, and none covers another, in any window from 320
  wide. Each has a stem to its time. A mark with room stays right above its time, and gives way only
  if the crowd beside it has nowhere else to go. If the row can't hold them all, they get narrower.
- **A window that's wider than tall,** from 667 by 375 up, shows the picture, Rewind, Forward, the
  timeline, the hop buttons and the question together. The picture has at least half its height. Hop
  buttons that don't fit scroll in their own row, which brings a lit one into sight. The column with
  the quest scrolls too, and goes back to its top for each new question, answer or lead, and on
  going to a meeting. A lead shows above the question. In an upright or narrower window, the parts
  are stacked.
- **"Found out!"** shows for the newest answer only. It goes after five seconds, or when you go on
  to the next quest or finish the morning.
- **Every bubble** has its speaker's name, and **every coin** has its own outline and emblem.

## Limits

- A scrapbook that can't be read isn't announced. The page carries on from its spare copy, or from
  an empty one if that can't be read either. Notes that can't be read begin again from the
  postcards' journeys, and their seals are lost.
- A browser has no lock on its storage, so if two tabs save within a few milliseconds, one's change
  may be lost.
- A quest stays as it was set. So a postcard that arrives later, from another tab or after a crash,
  can be about the same rumor.
- Seals that an older scrapbook's journeys earned appear a moment after it's first opened, since
  each of its mornings has to be simulated once.
- A morning's last hour may be quiet. On morning 2535, nothing changes hands after 8:11.

## The rules, and how they're kept

Two things *meet* when they pass between the same two people at the same time, in either direction.
Lying in the same boat isn't a meeting. A rumor is a thing too, held by the last person to hear it.

| Rule | Proved | Only tested |
|-|-|-|
| Every thing has exactly one holder. | In a morning's record, each thing is always in one boat's cargo, and in no other. The owners that the simulation goes by are the record's. | That each thing is drawn once, in its holder's boat, and moves without jumping. |
| Things change hands only between boats that touch. | In any record, the two boats lie still in neighboring berths of one lane for the whole handover. A thing that's offered to such boats goes to one of them, and nothing else changes hands. | That the simulation offers things only to such boats, and that they're drawn prow to prow. |
| Rewinding shows the very same morning. | A tab's record is always the one that its morning's number gives. Moving the clock, hopping and setting a quest change neither. Moving the clock away and back leaves the camera and its quest exactly as they were, though an answer that's found on the way is kept. | That the picture's shapes, its sky and its words are the same on the way back, on mornings 1 to 3. That a reload opens the same number. |
| A quest is set only when a chain of meetings leads to the answer. | While there's a quest, there's a chain from the camera's thing to the quest's, however far you stray. Its clue is a meeting of that thing that really happens, and every hint can be followed. Riding that thing to dawn or to closing time, as the quest asks, answers it. | That the hints get there, by a shortest chain. The wording of clues and hints. |
| An answer is true, and has to be reached. | It's the person who holds the thing at that end of the morning. It appears only when the camera is on the thing, and that person holds it or is handing it over. | That it's the right end for the question, so that a gardener grew the garnish and a potter made the bowl. The postcard's words and chart. |
| The quests don't run out early. | A new quest is on a question that the scrapbook lacks for that morning. There is one whenever a chain leads to another thing that suits such a question. Wherever the camera goes, it's worked out correctly whether another can be asked, or is about the camera's own thing and has to wait for a hop. | That the farewell note says so. Which things suit a question, and the lesser preferences among them. That days 1 to 100 have all six in order, with or without reloads, if you follow the hints. |
| A morning asks about one rumor twice only when no other could be asked about. | When a quest is set, after a reload too, it's about a thing that has one of that morning's postcards only if every thing that could be asked about from there has one. | That merely riding a rumor doesn't rule it out. That morning 714, where only one rumor suits, still gives six postcards. |
| The camera hops only at a meeting. | A hop succeeds just when the two things are meeting, and they're then in one boat or in two that touch. Every meeting allows one, and each is added to the journey. Moving the clock and setting a quest leave the camera on its thing. | How long a meeting lasts, and that the page offers the right hops. |
| The scrapbook only grows. | Pasting a postcard or beginning a morning keeps every earlier postcard, and never turns the day back. Joining two copies gives a postcard for each question that either has answered, and no others. | Saving and loading it, with several tabs and a killed browser too. |
| The notes have every meeting of each ridden thing, and no other. | A visit counts a thing as ridden just when the camera has been on it. Given what's ridden, a thing's listed times are exactly those of its meetings that a ridden thing is at, in order. It's seen just when it isn't ridden, and meets a thing that is. The total is of all that a chain leads to from the first bowl. | Joining a visit's things with the saved ones and the postcards'. What the notes draw and flag, and that they name no people. That they make no difference to a quest. |
| The notes never shrink, and a seal is for good. | Riding more keeps every noted meeting. Neither a visit nor the saved notes can forget a ridden thing, or a seal. Adding to one morning leaves the others alone. A morning is sealed just when all that it was first told could be reached has been added. | That the page adds the right things, and saves and loads them, with two tabs, a killed browser and an older scrapbook too. |
| A lead uses only noted meetings, and arrives within the hops that it says. | There's a way whenever the notes hold one. It has only noted meetings, and none that does is shorter. Its first hop can be made, and leaves a way that's a hop shorter. A stray hop still leaves a way. The clock changes neither a lead's goal nor what's ridden. Asking for a lead moves nothing, and it ends on arrival or with another quest. | That the page asks for the way from the camera's thing, lights its next button, and ends a lead on Stop or "Show the way". |
| Going to a meeting arrives at it, and never changes the morning or the quest. | If any chain leads to the thing, the camera ends up on it at that meeting's time. If none does, or she's already there, the visit is unchanged. The morning and the quest are the same, nothing ridden is forgotten, and no answer is lost or given twice. A lead keeps its goal unless she ends up on it. If the notes hold a way, the route that's worked out is a shortest one by noted meetings. | That a button passes on its own thing and time, and that the picture matches the timeline's. That the journey gains just the route's hops, and where each is made. That the clock stops, the notes and postcard are saved, "Show the way" stays, and the picture is in sight. |
| Every mark can be seen whole. | The places worked out for the marks are in order, inside the row and clear of each other. One is away from where it was wanted only if it's up against a neighbor or the row's end. They're narrowed only if they don't fit. | Measuring the row, finding each time on it, and drawing the marks and stems there. Which of two marks gives way. That a press goes to the mark's own time, and moves no mark. |

It's also proved that the search finds a chain whenever there is one, that Forward and Rewind aim
for the thing's very next handover or else the morning's end, and that a running clock never passes
the time that it's bound for.

### Where the proofs stop

They reach as far as `Visit`, the one value that holds a tab's day, camera, quest and answer, what
it has ridden and a lead's goal. The compiler checks what the page may do around it:

- Only a page load and `play.next_morning` open a morning, and only the farewell note calls that.
  `game.reachable_on` may simulate one too, but gives out only a list of things (app.stet).
- The picture can't read the real clock, random numbers or `play`'s state (stage.stet and
  package.stet).
- Only `shelf.add` and `shelf.add_to_log`, which join what they're given to what's there, save
  anything (app.stet).
- Nothing shows the kind of toast that can't be taken back (app.stet).

Two things are left to the page tests. One is that the handlers make the right calls: `play` could
still put back an old copy of its visit, or forget to save. The other is what the views draw, since
a view could remember something in a var of its own.

A proof says nothing about a call that panics or never ends, and those about `Visit` assume that the
simulation and the search for what's reachable return. The simulation is proved to end, and both are
tested on days 1 to 100 and on random ones.
The ranges of numbers and indexes are checked at run time wherever they aren't proved. Everything
else is at most tested, including the market's customs and steering, that hulls keep clear of each
other, and the rest of the page's layout, controls and charts.

## The code

It's all in site/src.

| Part | Files |
|-|-|
| The rules | `morning`, `canal`, `clock`, `chains`, `ride`, `trip`, `quests`, `game`, `notes`, `visit`, `errand` |
| The simulation | `market`, `dawn`, `deals`, `steering`, and the tables in `cast`, `things` and `rumors` |
| From the record to pictures and words | `geometry`, `scene`, `spacing`, `journeys`, `words`, `quest_words` |
| The state, and what's saved | `play`, `postcards`, `scrapbook`, `logbook`, `shelf` |
| The views | `app`, `stage`, `dock`, `timeline`, `notebook`, `quest_note`, `chart`, `album`, `field_notes`, `help`, `keys`, `leaflet` and art/ |

The tests name events of several mornings, so a change to the simulation means updating them. The
timeline measures its row, so the page tests all need Chromium.

The page uses Stet's look, icons, dialog, toasts, tooltips and shortcuts. It leaves out
extra/zoomable, since a picture that could be panned would free the camera from its thing. The
notes' things are radio buttons and not an extra/tree_view, whose one thing to a row would show few
of the forty at once. Their meetings are a short list in a fixed order, so it's no extra/data_table.
