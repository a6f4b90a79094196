# Reviews

## 2027-01-09, of f7e375e

**No bug found.**

### What I tried

All of it was on the released page, in Chromium, served from a subfolder.

- All 999 mornings at 375 pixels wide, against a model written for this review: two random replays,
  an answer, and the second hunt wherever one was offered. The endings, hums, thefts, tries, offers,
  blamed steps and lines of **How the morning went** all matched, and nothing spilled sideways.
- Double clicks and taps at four sizes, dragging, Shift, keys, odd addresses, and printing two comics.
- Two tabs, with a second hunt won in one while the other was asking whether to give it up.
- Full storage, blocked storage, a save that's cut short, and tabs that run two older versions.
- A save with 1,000 tries. It opens in 0.8 s, and its slowest move took 0.7 s.

### For the owner to decide

README.md allows each of these, so I don't count them as bugs. The likeliest to be met come first.

1. **On 977 of the 999 mornings, the first result doesn't tell how the morning went.** That's Friday
   and all but 18 strays, whichever answer is given. On Friday, give 3, 17: the list is "hidden until
   the second hunt is won or given up". Giving up doesn't show it either, but opens an empty practice
   board, so the player has to solve the morning again. The ticket made no such exception, though
   showing the list would spoil the second hunt.
2. **Start over puts the earned comics away for good, and its question doesn't say so.** On Friday,
   give 3, 17, win the second hunt with 9, 11, 13, 21, 25, and start over. It says "Your score is
   kept". The tassels and the rosette are, but nothing leads back to the result with both comics, or
   to either hunt's notebook.
3. **On 18 strays the hint says "She has two grudges", and only one can be found.** On Strays 139 and
   599, the one that can't be found is why she really sat. On 139, give 8, 15. The comic blames the
   halter and the blanket, and the page says "There's no other grudge to find", but the list ends
   "She made up her mind at “Hang the basket” (22)". Each is true, and together they read as a mistake.
4. **With full storage, a second hunt that was given up can be won after its answer has been shown.**
   On Friday, give 3, 17, fill the storage, start over, and give 3, 17 in practice. The list names the
   hen. After a reload the offer is back, and 9, 11, 13, 21, 25 earns a gold rosette.
5. **The notice that saving failed comes once a morning.** On a phone it covers **Replay** and **Give
   as answer** until it's dismissed. Later moves on that morning then fail to save with no notice,
   and **Next llama** loses them, tassels included.
6. **A save that can't be read loses its score with no message.** With Monday's save cut short, the
   morning opened at 0 tries, and the next replay replaced the save.
7. **A tab that's still running an older version can erase prizes.** In one from before the second
   hunt (644174c), Start over said "Your score is kept", and dropped a gold rosette that another tab
   had won. In one from before practice (1e774dc), it erased the score too, after asking.
8. **Two tabs that save at once can lose a try.** With scripted clicks, one was lost in 10 of 10 runs
   at the same instant, in 2 of 10 at 5 ms apart, and in none at 20 ms. A person is unlikely to do it.
