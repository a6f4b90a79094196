# Reviews

## 2027-01-09, of f7e375e

**No bug found.**

### What I tried

All of it was on the released page, in Chromium, served from a subfolder.

- All 999 mornings at 375 pixels wide, against a model written for this review: two random replays,
  an answer, and the second hunt wherever one was offered. The endings, hums, thefts, tries, offers,
  blamed steps and lines of **How the morning went** all matched, and nothing spilled sideways.
- Double clicks and taps at four sizes, dragging, Shift, keys, odd addresses, and printing two comics.
- Two tabs, with a second hunt won in one while the other was asking whether to give it up.
- Full storage, blocked storage, a save that's cut short, and tabs that run two older versions.
- A save with 1,000 tries. It opens in 0.8 s, and its slowest move took 0.7 s.

### For the owner to decide

README.md allows each of these, so I don't count them as bugs. The likeliest to be met come first.

1. **On 977 of the 999 mornings, the first result doesn't tell how the morning went.** That's Friday
   and all but 18 strays, whichever answer is given. On Friday, give 3, 17: the list is "hidden until
   the second hunt is won or given up". Giving up doesn't show it either, but opens an empty practice
   board, so the player has to solve the morning again. The ticket made no such exception, though
   showing the list would spoil the second hunt.
2. **Start over puts the earned comics away for good, and its question doesn't say so.** On Friday,
   give 3, 17, win the second hunt with 9, 11, 13, 21, 25, and start over. It says "Your score is
   kept". The tassels and the rosette are, but nothing leads back to the result with both comics, or
   to either hunt's notebook.
3. **On 18 strays the hint says "She has two grudges", and only one can be found.** On Strays 139 and
   599, the one that can't be found is why she really sat. On 139, give 8, 15. The comic blames the
   halter and the blanket, and the page says "There's no other grudge to find", but the list ends
   "She made up her mind at “Hang the basket” (22)". Each is true, and together they read as a mistake.
4. **With full storage, a second hunt that was given up can be won after its answer has been shown.**
   On Friday, give 3, 17, fill the storage, start over, and give 3, 17 in practice. The list names the
   hen. After a reload the offer is back, and 9, 11, 13, 21, 25 earns a gold rosette.
5. **The notice that saving failed comes once a morning.** On a phone it covers **Replay** and **Give
   as answer** until it's dismissed. Later moves on that morning then fail to save with no notice,
   and **Next llama** loses them, tassels included.
6. **A save that can't be read loses its score with no message.** With Monday's save cut short, the
   morning opened at 0 tries, and the next replay replaced the save.
7. **A tab that's still running an older version can erase prizes.** In one from before the second
   hunt (644174c), Start over said "Your score is kept", and dropped a gold rosette that another tab
   had won. In one from before practice (1e774dc), it erased the score too, after asking.
8. **Two tabs that save at once can lose a try.** With scripted clicks, one was lost in 10 of 10 runs
   at the same instant, in 2 of 10 at 5 ms apart, and in none at 20 ms. A person is unlikely to do it.

## 2027-01-09, a second review, of c4b47d3

**No bug found.** The code is the same as above, so I looked where that review didn't.

### What I tried

All of it was on the released page, in Chromium.

- Every answer to every morning, 2,446 in all, opened from a save at 320 pixels wide. Each had a won
  second hunt if one can be had. The comics, offers, tassels and rosettes matched a model written for
  this review, and no caption or thought was cut off.
- Every row on those results, the searches' too. Each is possible and has the right ending and number
  of hums, none is paid for twice, and each hunt has the rows that show its answer.
- 5,000 random clicks, taps and keys with animation on, and with Back, Forward and reloads among them,
  often during a replay or a question. No move cost more than it said, no score or rosette changed,
  and no ending or hum was shown unpaid.
- Coming back from another site after another tab had solved the morning, storage cleared during play,
  a killed browser, a refused clipboard, held keys, and keys while the help is open.
- Twenty screen sizes from 280 to 3,840 pixels wide, larger fonts, high contrast, forced dark mode, and
  printing the longest pair of comics.

### For the owner to decide

None of these breaks a rule in SPEC.md or README.md. The likeliest to be met come first.

1. **A friend's challenge loses the player's place among the strays.** Spend a try on Stray 57, open
   `?morning=742`, and go to Monday. **Strays** now leads to 742, and strays only link onward. The try
   is still saved, but nothing on the page says which strays were begun or solved, so the player has
   to remember the number or find it in the browser's history.
2. **On a phone that's held sideways, a replay's ending is off the screen.** At 667 by 375, on
   Wednesday, leave out 20 and press **Replay**. The try is spent, but the llama and "She stands" are
   300 pixels above the screen, and the notebook is below it. The page doesn't scroll to either.
3. **A second hunt can cite the notebook for something that isn't in it.** On Friday, give 3, 17, take
   the offer, and give all thirty steps. It says "She still sits without “Offer an apple” (7). Your
   notebook already showed that." The refusal is right, since that routine is old news, but the
   notebook has no such row.
4. **Back during a question leaves a notice over both buttons.** At 375 by 667, go from Tuesday to
   Monday, give 10, 22, press **Start over**, and go Back. Nothing is erased. But "This page changed
   before you could answer" covers Tuesday's tries, **Replay** and **Give as answer** until it's
   dismissed, and was still there after 45 seconds.
5. **With a larger font in the browser's settings, the board doesn't fit.** At 24 pixels, in a window
   that's 1,024 wide, the last column of cards and part of **Give as answer** need sideways scrolling.
   At 375 wide, that button's words spill out of it. At 20 pixels, the board spills in windows from
   861 to about 1,000 wide.
6. **A browser that's killed can lose a score that it had shown.** Give 10, 22 on Monday, give 3, 17
   on Friday six seconds later, and kill Chromium eight seconds after that. Friday reopens at 0 tries
   with no message, and can be scored again. After a wait of 70 seconds, the score was kept. README.md
   assumes that the browser keeps each save, but doesn't list this among the ways that it may not.
