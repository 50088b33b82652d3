# Reviews

## 2027-01-08, at c34d4b4

Two small bugs, both in the picture. No wrong answer, panic or lost postcard was found.

### Bugs

**1. Another pair's trade can cover a hop in the picture, and a click on it then does nothing.**

- Input: morning 15, at 1280 by 800. (To get there, save `{"day":15,"postcards":[]}` under
  `scrapbook` in a fresh browser's local storage.) Go to 7:39 and hop onto the brass coin. Go to 7:45
  and hop onto the red bowl. Go to 8:01, and click the middle of the plump lime's ring in the picture.
- Right answer: she's riding the plump lime. It's at this meeting, and README.md says that she can
  hop "by its button or in the picture".
- What happened: nothing, though the lime's button works. The money rumor, which two other people
  are passing in the next lane, is drawn over the lime and takes about half of its ring. The love
  rumor likewise covers the red bowl, inside the camera's own halo. So both rumors seem to be at her
  meeting, and neither is.
- It's rare. Of mornings 1 to 1,000, things of two meetings lie this close on 15, 482, 696, 724 and
  794. Only morning 15 was looked at in a browser.

**2. On a garnish, the cook who's being paid speaks the payer's lines.**

- Input: morning 1, newly opened. Hop onto the plump lime, as the first hint says.
- Right answer: Mae Noi is selling the bowl, and Heng hands her the rosy coin. So she says something
  that a seller would, as she does when the same moment is seen from the bowl ("Careful, it's hot!").
- What happened: her bubble changes to "Keep the change." On the dried chili at 7:03, she says
  "Daylight robbery!" as Fon pays her. It's only words, but every newcomer who takes the first hint
  sees it.

### For the owner to decide

- **Should a crash be able to reopen an earlier morning?** Finish morning 1, begin morning 2, hop
  once, and kill the browser. It reopened on morning 1, quest 2, with all six postcards, and stayed
  there until a reload brought morning 2 back. Nothing was lost, and nothing said so. README.md warns
  only of a repeated question.
- **Should seals have a spare copy, as postcards do?** With the saved notes cut short by five bytes,
  morning 1 went from 40 of 40 to 13, and its "Rode everything" seal was gone, with no message. A
  past morning can't be opened again to earn it back. README.md lists this as a limit. A scrapbook
  that was cut in the same way came back whole from its spare.

### Also tried, and found right

The built page was driven in Chromium alone, with real clicks, keys and emulated touches.

- About 800 random steps (pressed meetings, leads, hints, stray hops and new mornings), from mornings
  1, 18, 109 and 714, at 667 by 375, 320 by 568, 860 by 520 and 700 by 375. Each press landed on its
  own thing, time and company, kept the quest and added just the way's hops. Between quests, its picture
  was the same after going to an end of the morning and back. Followed leads counted down, and the
  notes never shrank.
- Mornings 1 to 10,000, without a page, by the hints: each gave six quests in order, by the fewest
  hops.
- Double clicks, a meeting pressed while the clock had been running, keys on the slider and in the
  notes, an answer during a lead on a sideways phone, and dark mode.
- Two tabs on one quest, a killed browser, storage that's blocked, and storage that's full, which the
  page announces.
- Riding all 40 things in one journey of 60 hops earned the seal, and didn't slow the frames. With
  2,190 postcards, the page loaded in a second and the scrapbook opened in about three.
