# Reviews

## 2027-01-09, at 9175202

### Bug: on 39 lambs, following the card doesn't pay par

- **Input.** With nothing saved, open `?sheep=lamb-949`. Cut the card's words in order, take no hints, and roll only when and where the page says to: PURL, KNOT, SPIN, YARN, NEEDLE, roll down twice, DARN, roll down, TEXTILE, roll down, STRIPES.
- **Right answer.** 56 coins. The ticket says "Following the card pays exactly par" must hold, README.md says "Par is what the card pays", and How to play says that its words, in order, pay par.
- **What it did.** "100% of the coat, in 8 words, with no hints. It fetched 55 coins. Par is 56."

Played the same way in the page, lamb 542 fetches 57, and lamb 5286 fetches 58. Playing all 29,997 sheep through the rules, with the rolls that the page would ask for, gave a whole fleece every time, and par for every ewe and ram. These lambs missed par:

| Fetches | Lambs |
|-|-|
| 55 | 949, 5447, 5669, 6523, 7888, 8287, 8570 |
| 57 | 542, 706, 885, 1293, 1296, 1359, 1376, 1718, 1899, 2942, 2954, 3600, 3798, 4060, 4672, 5409, 5483, 6725, 7026, 7097, 8007, 8176, 8238, 8281, 8675, 9006, 9207, 9565, 9599 |
| 58 | 5286, 5533, 7027 |

### For the owner to decide

Each of these may be deliberate, and each could hurt a player.

1. **A word that begins with the card's word can't be tapped out.** On lamb 15, tap BATTERS (25, 20, 15, 16, 21, 26, 31). The sixth tap cuts BATTER, for 6 coins, and undoing that costs a patience. Dragged, BATTERS is offered for 21. Such a word comes up along the card on 64 of the first 100 lambs.
2. **The word list still has words that may not suit children.** As a first stroke, the page offers NUDES on lamb 182, SMUT on lamb 8, MORON on ewe 75, NONCE on ewe 383 and SPERM on ewe 394, each as "A find of your own!" The list also has the slur COLOREDS, and ERECTION, FETISH, KINKY and SEXY, though I didn't meet those on a sheep.
3. **A hint can charge for what's already on the screen.** On lamb 1, after THREAD and SHAWL, the page says "Roll up for the next word on the card." Hint then says "Try rolling up.", and takes 3 coins, which starting over doesn't give back.
4. **Patience that's just been won back can't pay for an undo.** In the ticket's case 4, BANTER leaves Patience 1, but Undo is disabled and says "−2 patience". The ticket says that such patience "is like any other", and an earlier one that each undo costs one. README.md records the choice.
5. **A best price goes without warning after 30 other sheep.** With a best of 100 on lamb 3, I rolled 30 other lambs once each. Lamb 3 then had no best. Someone who plays all three daily sheep keeps ten days of them.
6. **A whole card can be read without a hint.** On ram 2, I used up the patience, cut words until none was left, and spread the fleece, which showed all 19 words. After Start over, the count of hints was still 0, so a shared "no hints" doesn't mean unaided.
7. **A save that's cut short loses every sheep, and the page doesn't say so.** The old text stays in the browser under "saves.unread", where a player won't find it.

### What else was tried

These were in the built site, in Chromium, and showed no fault.

- About 1,000 random cuts, rolls, undos, hints, spreads, restarts and reloads, on 24 sheep in two tabs. The wool, the patience, the price and the best matched a separate model of the rules at every step.
- The ticket's save from before soothing, and a list of 30 older saves. That list, and the ram that's slowest to build, no. 7502, each opened in about half a second.
- Full storage, and a tab running the page from before undo. Both say that they couldn't save, and neither harmed what was stored, though README.md warns that the old tab would.
- Going back to a page after another tab had played on, odd addresses, held keys, keys in a dialog, a double click, a drag that ends off the canvas, and windows from 320 to 1280 px wide.

Sound, real touch and other browsers weren't tried.
