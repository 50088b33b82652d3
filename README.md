# Follow the Noodle Bowl

This is a small game of finding things out, on a web page. At a floating market, sixteen boats trade
limes, coins, bowls and gossip from 6:00 to 9:00. You watch through a camera that can only ride on
things. When two things meet in someone's hands, you can hop from one to the other, and run time
either way to see where it came from or where it ends up.

## Start it, and earn a postcard

You need Stet, and node 22.15 or later. Run this in the project's folder:

    stet run

1. Open the address that it prints. It's 6:19, and you're riding the red bowl as Mae Noi hands it
   to Heng. The first quest asks "Who grew the garnish?"
2. Press the **plump lime** button below the picture, to hop onto the lime.
3. Press **Rewind**, and wait. The clock stops at 6:15, as Auntie Dao hands the lime to Mae Noi.
4. Press **Rewind** again. At 6:03, the page says "Found out! Fon grew the plump lime."
5. Press **Scrapbook (1)** to see your postcard, which has the answer and a chart of your journey.

Close the scrapbook and press **Next quest** to go on. A morning has up to six quests, and then
there's a new morning. These will help:

- **Forward** and **Rewind** (→ and ←) carry you to the next time that your thing changes hands.
  You can also drag the timeline, or press one of the marks above it.
- You can hop onto a thing by its button, or by its ring in the picture.
- **Show the way** (W) lights up the button to press next.
- Your **field notes** (N) list the meetings that you know of. They can lead you to a thing, or
  take you straight to a meeting.

## What's proved, and what's only tested

The main rules of the game underneath the page are proved, for every morning and every move. They
cover who holds each thing, rewinding, where you can hop, that a quest can be finished and has a
true answer, and that playing only adds to the scrapbook and the notes.

The page itself is only tested. That covers whether a button or a key does the right thing, what's
drawn, said and lit up, and saving and loading, even with several tabs, a killed browser or an older
scrapbook. Stet's pages are experimental, and this one has been tried only in Chromium.

The rest of this file has each rule, the known limits, and a guide to the code.

## The rules

Two things *meet* when they pass between the same two people at the same time, in either direction.
Lying in the same boat isn't a meeting. A rumor is a thing too, held by the last person to hear it.
A *chain* is a series of meetings that leads from one thing to another, in any order of time.

Where a rule is proved, it's still only tested that the page shows it, and saves it.

### The morning

These are proved:

- All morning, each thing is in exactly one boat. It changes hands only between two boats that lie
  still, next to each other in one lane, for the whole handover.
- A morning's number fixes all that happens in it. Moving the clock, hopping, going to a meeting and
  setting a quest never change the morning.
- Moving the clock away and back leaves the camera and its quest as they were, though an answer
  that's found on the way is kept.

These are only tested:

- The picture and its words are the same on the way back. The tests try mornings 1 to 3.
- Two people trade once both have reached the place that they agreed on. The market keeps its
  customs, and hulls keep clear of each other.

### The camera and the clock

These are proved:

- A hop succeeds just when the two things are meeting, and they're then in one boat or in two that
  touch. Every meeting allows a hop. Moving the clock and setting a quest leave you on your thing.
- The clock reads a meeting's time just when you can hop there, however it came to stop.
- Forward and Rewind aim for your thing's very next handover, or else that end of the morning. A
  running clock never passes the time that it's bound for.

These are only tested:

- A running clock gets there. If your device asks for reduced motion, it jumps from stop to stop.
- A meeting lasts a short while either side of its middle, and the slider agrees with the clock.
- Your journey and its postcard have every hop.

### Quests

These are proved:

- However far you stray, a chain leads from your thing to the quest's. The clue is a real meeting of
  that thing, and every hint can be followed.
- The answer is the person who holds the thing at dawn or at closing time, as the quest asks, and
  riding the thing to that time earns it. It's earned only while you're on the thing, and that
  person holds it or is handing it over.
- A new quest is on a question that has no postcard that morning. One is set whenever a chain leads
  to another thing that suits such a question. The game knows when one is about your own thing, and
  has to wait for a hop.
- A quest is about a thing that already has a postcard that morning, such as a rumor, only if no
  other thing could be asked about from where you are. That holds after a reload too.
- The search for a chain finds one with the fewest hops.

These are only tested:

- The hints take you to the answer by such a chain. The count of hops away and a postcard's
  "★ shortest way" agree with it.
- Each question picks a thing that suits it, and asks about the right end of the morning, so that a
  gardener grew the garnish and a potter made the bowl. Merely riding a rumor doesn't rule it out.
- If you follow the hints, mornings 1 to 100 have all six quests in order, with or without reloads.
  Morning 714, where only one rumor suits, still gives six postcards.

### The scrapbook

It's proved that pasting a postcard or beginning a morning keeps every earlier postcard, and never
turns the scrapbook back to an earlier morning. If a question has a postcard, pasting another
leaves it the first. Joining two copies gives a postcard for each question that either has answered,
and no others.

These are only tested:

- The scrapbook and the morning's number are kept in your browser, and a save joins the new copy to
  the old.
- A reload puts you back on that morning's first bowl, with a fresh quest on the first question that
  you haven't answered. An unfinished journey isn't kept.

### The field notes

A thing is *ridden* once the camera has been on it that morning, the first bowl too. Each of its
meetings is then *noted* at once, and whole. The other things in noted meetings are *seen*, and the
rest are unknown.

These are proved:

- A tab's own record has just the things that you've been on since it opened the morning. Given
  what's ridden, no other meeting is noted and no other thing is seen. A thing's noted meetings are
  in order of time.
- Riding more keeps every noted meeting. Adding to the notes removes no ridden thing and no seal,
  and leaves the other mornings alone.
- A thing counts as reachable just when a chain leads to it from the first bowl. A morning earns its
  "Rode everything" seal just when its notes have every thing on its list of reachable ones.

These are only tested:

- The right things, and the right list, go into the notes. Each morning has its own, which outlast
  reloads and crashes. Two tabs' notes add up, and the things in a morning's postcard journeys count
  as ridden. Clues and hints add nothing. The seals are shown in the scrapbook.
- The notes' button counts the things ridden, out of all that are reachable. Opening them pauses the
  clock.
- They show ridden and seen things by kind, and the chosen one's noted meetings. They name no people
  and no unknown things. The clue's things are flagged for as long as the clue shows, so not once
  its quest is answered.
- Mornings, quests and postcards are the same whatever the notes hold.

### Leads

"Lead me there" in the notes starts a *lead*, which lights each button on the *way* to a thing.

These are proved:

- A way is found whenever the notes hold one, and it has the fewest hops by noted meetings alone.
  Its first hop can be made, and leaves a way that's a hop shorter. A stray hop still leaves a way.
- Asking for a lead replaces any other, and moves neither camera nor clock. Moving the clock doesn't
  end it, but arriving or another quest does.

These are only tested:

- The way starts from your thing. It's worked out afresh after each hop, and when another tab adds
  to the notes, but never by the clock. So following it takes no more hops than it says, and fewer
  if a hop brings a short cut to light.
- Where two things have several noted meetings, the way names the earliest, but the hop's button is
  lit at any of them.
- A lead turns off "Show the way". It also ends on Stop, on turning on "Show the way", on a reload
  and with another morning. It goes on past an answer, and past "Finish the morning".

### Pressing a meeting in the notes

These are proved:

- If any chain leads to the chosen thing, you end up on it at that meeting's time. If none does, or
  you're already there, nothing moves.
- If the notes hold a way, the hops that are planned are the fewest by noted meetings.
- The quest stays the same, nothing ridden is forgotten, and no answer is lost or given twice. A
  lead goes on unless you end up on its thing.

These are only tested:

- You get there by just those hops, each at the noted meeting that's nearest to the pressed time.
  They're all in your journey, and every thing on the way counts as ridden. An answer that you come
  to on the way is kept, though its moment isn't shown.
- If the notes hold no way, as an older scrapbook's may not, you go by the morning's shortest chain.
  If there's none, which takes a damaged save, the thing's meetings are disabled.
- It happens at once, whatever your motion setting. The notes close, the clock stops, and "Show the
  way" stays as it was. The picture comes into sight, looking as it does by the timeline, and the
  focus goes to the row of hops, even if you were already there.

### The timeline's marks

It's proved that the marks' places are in order, inside their row and clear of each other. One is
moved aside only if it's up against a neighbor or the row's end. They're narrowed only if they don't
fit.

These are only tested:

- The row is measured, and its marks run left to right by time, in any window from 320 wide.
- Each mark has a stem to its time. One with room stays right above its time, and gives way only if
  the crowd beside it has nowhere else to go. A press moves no mark.

### The picture

It's proved that the bubble has one of a payer's lines just when your thing is a coin that's
changing hands. These are only tested:

- Every bubble names its speaker, who is the one handing the thing over. A garnish that's served
  with a bowl has that bowl's speaker and line.
- Each thing is drawn once, in its holder's boat, and moves without jumping. Every coin has its own
  outline and emblem.
- At a meeting, your thing and those that you can hop onto are in front of everything from other
  trades. A click on the middle of a ring hops onto that ring's thing.

### The layout

These are all only tested:

- A window that's wider than tall, from 667 by 375 up, shows the picture, Rewind, Forward, the
  timeline, the hop buttons and the question together. The picture has at least half its height. In
  an upright or narrower window, the parts are stacked.
- Hop buttons that don't fit scroll in their own row, which brings a lit one into sight. The
  sidebar, which has the quest, scrolls too. It goes back to its top for each new question, answer
  or lead, and on going to a meeting. A lead shows above the question.
- "Found out!" shows for the newest answer only. It goes after five seconds, or when you go on to
  the next quest or finish the morning. It stays at the top of the window, where the title is,
  however the page is scrolled. In any window from 320 wide, while the whole picture is in sight, it
  covers no button, no hop in the picture and none of the timeline. Over an open dialog, it's at the
  bottom, clear of Close.
- In a high-contrast theme, the lit button is filled with the theme's highlight color, where the
  focus is only an outline. The timeline's track has the color of text.

## Limits

- An answer comes at the middle of its handover. If you pause just short of that, the clock already
  reads its time, but there's no answer yet. The next press in that direction only finishes the
  handover, so it brings the answer, and the clock reads the same.
- If the browser crashes, the latest postcards and notes come back a moment after the page opens, so
  it may first ask a question that you've already answered. So may a second tab.
- A crash can reopen an earlier morning, until a reload brings back the latest.
- A quest stays as it was set. So a postcard that arrives later, from another tab or after a crash,
  can be about the same rumor.
- A scrapbook that can't be read isn't announced. The page carries on from its spare copy, or from
  an empty one if that can't be read either. Notes that can't be read begin again from the
  postcards' journeys, and their seals are lost.
- A browser has no lock on its storage, so if two tabs save within a few milliseconds, one's change
  may be lost.
- Seals that an older scrapbook's journeys earned appear a moment after it's first opened, since
  each of its mornings has to be simulated once.
- A scrapbook of a hundred mornings takes seconds to open.
- Very large text can overflow a small window.
- A morning's last hour may be quiet. On morning 2535, nothing changes hands after 8:11.

## Working on it

    stet run --watch     # serves the page, and takes each edit
    stet prove           # proves the claims
    stet test --scripts  # runs the tests
    stet release         # writes the site to site/dist

The code is all in site/src.

| Part | Files |
|-|-|
| The rules | `morning`, `canal`, `clock`, `chains` and chains/, `ride`, `trip`, `quests`, `game`, `notes`, `visit`, `pressed_meeting` |
| The simulation | `market`, `dawn`, `deals`, `steering`, and the tables in `cast`, `things` and `rumors` |
| From the record to pictures and words | `geometry`, `scene`, `spacing`, `journeys`, `words`, `quest_words` |
| The page's state | `play` has the tab's visit, and `playback` runs its clock |
| What's saved | `postcards`, `scrapbook`, `logbook`, `shelf`, and `note_keeping`, which says what counts as ridden |
| The views | `app`, `stage`, `dock`, `timeline`, `sidebar`, `quest_card`, `chart`, `album`, `field_notes`, `help`, `leaflet` and art/, with `keys`, `found_out` and `landmarks` |

The page uses Stet's look, icons, dialog, toasts, tooltips and shortcuts. It leaves out
extra/zoomable, since a picture that could be panned would free the camera from its thing. The
notes' things are radio buttons and not an extra/tree_view, whose one thing to a row would show few
of the forty at once. Their meetings are a short list in a fixed order, so it's no extra/data_table.

### The tests

A module's tests are beside it, in the .tests file of its name. Three subjects cross several modules
and have their own files, which are `rewinding`, `layout` and `leads`. The shared helpers are in
`visitor` and `windows` for the page, and in `player` and `samples` for the game underneath.

The tests name events of several mornings, so a change to the simulation means updating them. The
timeline measures its row, so the page tests all need Chromium. They can't force colors, so
site/test/high_contrast.mjs drives Chromium itself, and reads the screen's pixels. That test needs
node, and turns off Chromium's sandbox when it's run as root.

### Where the proofs stop

They reach as far as `Visit`, the one value that holds a tab's morning, camera, quest and answer,
what it has ridden and a lead's destination. The compiler also checks these limits on the page
around it:

- Only a page load and "Begin the next morning" open a morning (app.stet).
- The picture can't read the real clock, random numbers or the state in `play`, `playback` and
  `note_keeping` (stage.stet and package.stet).
- Only `shelf.add` and `shelf.add_to_log` save or delete anything (app.stet).
- Nothing shows the kind of toast that can't be taken back (app.stet).

Within those limits, the page could still put back an old copy of its visit, forget to save, or draw
something that a view remembers by itself. Only the page tests would catch that.

A proof says nothing about a call that panics or never ends. The simulation is proved to end. That
it doesn't panic, and that the search for chains returns, are tested on mornings 1 to 100 and on
random ones. The ranges of numbers and indexes are checked at run time wherever they aren't proved.
Everything else is at most tested, including the boats' steering, and which of several things a
quest prefers.
