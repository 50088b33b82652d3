# Follow the Noodle Bowl

A morning at a floating market, seen by a camera that can only ride on things. Sixteen boats trade
limes, coins, bowls and gossip from 6:00 to 9:00. You start on a bowl of noodles.

- **Forward** and **Rewind** (→ and ←) carry you to the next time that your thing changes hands.
  You can also drag the timeline, or press one of the marks above it.
- When things meet in someone's hands, **hop** onto another, by its button or in the picture.
- A morning has up to six **quests**, such as finding who grew the garnish, or what really happened
  before a rumor grew. "Show the way" lights up the button to press next.
- Each answer pastes a postcard of the journey into your **scrapbook**. After the last quest, there's
  a new morning.

The scrapbook and the morning's number are kept in your browser. A reload puts you back on that
morning's first bowl, with a fresh quest on the first question that you haven't answered. If your
device asks for reduced motion, the clock jumps from stop to stop.

It's written in Stet, whose pages are experimental, and it has been tried only in Chromium.

    stet run --watch    # serves the page
    stet prove          # proves the claims
    stet test           # runs the tests
    stet release        # writes the site to site/dist

## The rules, and how they're kept

Two things *meet* when they pass between the same two people at the same time, in either direction.
Lying in the same boat isn't a meeting. A rumor is a thing too, held by the last person to hear it.

| Rule | Proved | Only tested |
|-|-|-|
| Every thing has exactly one holder. | In a morning's record, each thing is always in one boat's cargo, and in no other. | That each thing is drawn once, and moves without jumping. |
| Things change hands only between boats that touch. | In any record, the two boats lie still in neighboring berths of one lane for the whole handover. | That an offer between touching boats is taken, and that such boats are drawn prow to prow. |
| Rewinding shows the very same morning. | Moving the clock, hopping and setting a quest never change the record. Moving the clock away and back leaves the camera and its quest exactly as they were. | That boats and things are drawn where they were before, and that a day always gets the same morning. |
| A quest is set only when a chain of meetings leads to the answer. | While there's a quest, there's a chain from the camera's thing to the quest's, however far you stray. Riding that thing to dawn or to closing time, as the quest asks, answers it, and the answer is the person who then holds it. | That quests do get set: days 1 to 100 are each played through all six. The wording of the clues and answers. |
| The camera hops only at a meeting. | A hop succeeds just when the two things are meeting, and they're then in one boat or in two that touch. | How long a meeting lasts, and that the page offers the right hops. |

It's also proved that the search finds a chain whenever there is one, that a running clock never
passes the time that it's bound for, and that pasting a postcard keeps all the earlier ones.

Everything else is at most tested. That includes that the chain is a shortest one, the market's
customs and steering, saving, and the page's controls, hints and charts.

## The code

It's all in site/src.

| Part | Files |
|-|-|
| The rules | `morning`, `canal`, `clock`, `chains`, `ride`, `trip`, `quests`, `game` |
| The simulation | `market`, `dawn`, `deals`, `steering`, and the tables in `cast`, `things` and `rumors` |
| From the record to pictures and words | `geometry`, `scene`, `journeys`, `words`, `quest_words` |
| The state, and what's saved | `play`, `postcards`, `scrapbook` |
| The views | `app`, `stage`, `dock`, `timeline`, `notebook`, `quest_note`, `chart`, `album`, `help`, `keys`, `leaflet` and art/ |

The page tests name events of the first morning, so a change to the simulation means updating them.

The page uses Stet's look, icons, dialog, toasts, tooltips and shortcuts. It leaves out
extra/zoomable, since a picture that could be panned would free the camera from its thing.
