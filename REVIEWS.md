# Reviews

## 2027-01-08, at c34d4b4

Two small bugs, both in the picture. No wrong answer, panic or lost postcard was found.

### Bugs

**1. Another pair's trade can cover a hop in the picture, and a click on it then does nothing.**

- Input: morning 15, at 1280 by 800. (To get there, save `{"day":15,"postcards":[]}` under
  `scrapbook` in a fresh browser's local storage.) Go to 7:39 and hop onto the brass coin. Go to 7:45
  and hop onto the red bowl. Go to 8:01, and click the middle of the plump lime's ring in the picture.
- Right answer: she's riding the plump lime. It's at this meeting, and README.md says that she can
  hop "by its button or in the picture".
- What happened: nothing, though the lime's button works. The money rumor, which two other people
  are passing in the next lane, is drawn over the lime and takes about half of its ring. The love
  rumor likewise covers the red bowl, inside the camera's own halo. So both rumors seem to be at her
  meeting, and neither is.
- It's rare. Of mornings 1 to 1,000, things of two meetings lie this close on 15, 482, 696, 724 and
  794. Only morning 15 was looked at in a browser.

**2. On a garnish, the cook who's being paid speaks the payer's lines.**

- Input: morning 1, newly opened. Hop onto the plump lime, as the first hint says.
- Right answer: Mae Noi is selling the bowl, and Heng hands her the rosy coin. So she says something
  that a seller would, as she does when the same moment is seen from the bowl ("Careful, it's hot!").
- What happened: her bubble changes to "Keep the change." On the dried chili at 7:03, she says
  "Daylight robbery!" as Fon pays her. It's only words, but every newcomer who takes the first hint
  sees it.

### For the owner to decide

- **Should a crash be able to reopen an earlier morning?** Finish morning 1, begin morning 2, hop
  once, and kill the browser. It reopened on morning 1, quest 2, with all six postcards, and stayed
  there until a reload brought morning 2 back. Nothing was lost, and nothing said so. README.md warns
  only of a repeated question.
- **Should seals have a spare copy, as postcards do?** With the saved notes cut short by five bytes,
  morning 1 went from 40 of 40 to 13, and its "Rode everything" seal was gone, with no message. A
  past morning can't be opened again to earn it back. README.md lists this as a limit. A scrapbook
  that was cut in the same way came back whole from its spare.

### Also tried, and found right

The built page was driven in Chromium alone, with real clicks, keys and emulated touches.

- About 800 random steps (pressed meetings, leads, hints, stray hops and new mornings), from mornings
  1, 18, 109 and 714, at 667 by 375, 320 by 568, 860 by 520 and 700 by 375. Each press landed on its
  own thing, time and company, kept the quest and added just the way's hops. Between quests, its picture
  was the same after going to an end of the morning and back. Followed leads counted down, and the
  notes never shrank.
- Mornings 1 to 10,000, without a page, by the hints: each gave six quests in order, by the fewest
  hops.
- Double clicks, a meeting pressed while the clock had been running, keys on the slider and in the
  notes, an answer during a lead on a sideways phone, and dark mode.
- Two tabs on one quest, a killed browser, storage that's blocked, and storage that's full, which the
  page announces.
- Riding all 40 things in one journey of 60 hops earned the seal, and didn't slow the frames. With
  2,190 postcards, the page loaded in a second and the scrapbook opened in about three.

## 2027-01-08, at 025612b

A second review of the same code, which looked where the first didn't. It found two more small bugs,
and no wrong answer or panic. The two bugs and two questions above are still open.

### Bugs

**1. The clock can read a meeting's time while the page says to go to that time, and offers no hop.**

- Input: morning 1, newly opened, with ordinary motion. Press Forward, and let it stop at 6:37. Press
  Rewind, and press Pause as soon as the clock reads 6:19, which is the time in the clue.
- Right answer: the clock, the clue and the hops agree. The clue says "The plump lime meets the red
  bowl at 6:19", so if she's stopped on the red bowl at 6:19, she can hop onto the lime.
- What happened: the clock says 6:19, the controls say "Nothing to hop onto here.", and the hint says
  "Go to 6:19, to meet the plump lime." It happened in all three tries, with Pause up to 0.2 seconds
  late. Pressing → on the opening screen, and again half a second later, does the same. Pressing the
  lit mark gets her there, and the clock reads 6:19 both before and after.

**2. In a high-contrast theme, "Show the way" lights nothing.**

- Input: morning 1, newly opened, with `forced-colors: active` emulated, as a Windows contrast theme
  sets it. Press W to turn "Show the way" off and on.
- Right answer: the plump lime's button stands out from the rosy coin's. README.md says that "Show
  the way" lights up the button to press next.
- What happened: the controls are the same to the pixel with it on and off, in light and in dark.
  That also holds when the next step is a mark, or Rewind. The slider's track is invisible too. The
  written hint still shows, so the game can be played.

### For the owner to decide

- **Should "Found out!" keep clear of the buttons on an upright phone?** After the first answer, it
  covers the middle of "Next quest" at 412 by 915, and of the only hop's button at 320 by 568. That
  lasts its five seconds, unless she closes it. On a sideways phone it keeps clear.
- **Should a large scrapbook open faster on a slow device?** With the processor slowed four times,
  every opening held the page up: 2 seconds with 30 mornings' postcards, 7 with 100, and 25 with 365.
  At full speed those took 0.4, 1.5 and 5 seconds.
- **Should the layout's rules hold with very large text?** With the browser's font size at 24, a
  window 320 wide scrolls sideways, and the end of the timeline is off the screen. At 667 by 375 the
  question was twice not wholly in sight, and at 860 by 520 the lit hop was twice wider than its row.
  A font size of 20 was fine.

### Also tried, and found right

The built page was driven in Chromium alone. Phones and their touches were emulated.

- 3,000 steps of hints and stray hops, in 15 windows from 320 by 568 to 3440 by 1440, with sizes on
  both sides of the layout's changes. No bubble or hop in the picture was cut off, no marks
  overlapped, nothing scrolled sideways, and wide windows showed all that README.md lists.
- A whole morning with ordinary motion and real clicks, which gave six postcards by the fewest hops.
- An early build (a8c8a78) and this one, playing in two tabs on one scrapbook. No postcard was lost.
- Leaving with the clock running, playing on in another tab, and coming back by the Back button.
- Enter held down on a hop and on "Finish the morning", and double taps where "Begin the next
  morning" takes that button's place. None acted twice.
- Turning a phone with the notes open, the scrapbook at 320 wide, and a mark's tooltip across a hop.
- Two of README.md's limits, which are as it says. Two tabs that answered in the same instant lost
  one of the two postcards, and 10 milliseconds apart they never did, in ten tries each. With both
  copies of the scrapbook damaged, the page began again on morning 1, with no message.

## 2027-01-08, since those reviews

All four bugs above are fixed, and "Found out!" now keeps clear of the buttons. The owner wants no
change for the other four questions, which README.md lists as limits.
