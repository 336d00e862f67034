# Reviews

## 2027-01-09, at 9175202

### Bug: on 39 lambs, following the card doesn't pay par

- **Input.** With nothing saved, open `?sheep=lamb-949`. Cut the card's words in order, take no hints, and roll only when and where the page says to: PURL, KNOT, SPIN, YARN, NEEDLE, roll down twice, DARN, roll down, TEXTILE, roll down, STRIPES.
- **Right answer.** 56 coins. The ticket says "Following the card pays exactly par" must hold, README.md says "Par is what the card pays", and How to play says that its words, in order, pay par.
- **What it did.** "100% of the coat, in 8 words, with no hints. It fetched 55 coins. Par is 56."

Played the same way in the page, lamb 542 fetches 57, and lamb 5286 fetches 58. Playing all 29,997 sheep through the rules, with the rolls that the page would ask for, gave a whole fleece every time, and par for every ewe and ram. These lambs missed par:

| Fetches | Lambs |
|-|-|
| 55 | 949, 5447, 5669, 6523, 7888, 8287, 8570 |
| 57 | 542, 706, 885, 1293, 1296, 1359, 1376, 1718, 1899, 2942, 2954, 3600, 3798, 4060, 4672, 5409, 5483, 6725, 7026, 7097, 8007, 8176, 8238, 8281, 8675, 9006, 9207, 9565, 9599 |
| 58 | 5286, 5533, 7027 |

### For the owner to decide

Each of these may be deliberate, and each could hurt a player.

1. **A word that begins with the card's word can't be tapped out.** On lamb 15, tap BATTERS (25, 20, 15, 16, 21, 26, 31). The sixth tap cuts BATTER, for 6 coins, and undoing that costs a patience. Dragged, BATTERS is offered for 21. Such a word comes up along the card on 64 of the first 100 lambs.
2. **The word list still has words that may not suit children.** As a first stroke, the page offers NUDES on lamb 182, SMUT on lamb 8, MORON on ewe 75, NONCE on ewe 383 and SPERM on ewe 394, each as "A find of your own!" The list also has the slur COLOREDS, and ERECTION, FETISH, KINKY and SEXY, though I didn't meet those on a sheep.
3. **A hint can charge for what's already on the screen.** On lamb 1, after THREAD and SHAWL, the page says "Roll up for the next word on the card." Hint then says "Try rolling up.", and takes 3 coins, which starting over doesn't give back.
4. **Patience that's just been won back can't pay for an undo.** In the ticket's case 4, BANTER leaves Patience 1, but Undo is disabled and says "−2 patience". The ticket says that such patience "is like any other", and an earlier one that each undo costs one. README.md records the choice.
5. **A best price goes without warning after 30 other sheep.** With a best of 100 on lamb 3, I rolled 30 other lambs once each. Lamb 3 then had no best. Someone who plays all three daily sheep keeps ten days of them.
6. **A whole card can be read without a hint.** On ram 2, I used up the patience, cut words until none was left, and spread the fleece, which showed all 19 words. After Start over, the count of hints was still 0, so a shared "no hints" doesn't mean unaided.
7. **A save that's cut short loses every sheep, and the page doesn't say so.** The old text stays in the browser under "saves.unread", where a player won't find it.

### What else was tried

These were in the built site, in Chromium, and showed no fault.

- About 1,000 random cuts, rolls, undos, hints, spreads, restarts and reloads, on 24 sheep in two tabs. The wool, the patience, the price and the best matched a separate model of the rules at every step.
- The ticket's save from before soothing, and a list of 30 older saves. That list, and the ram that's slowest to build, no. 7502, each opened in about half a second.
- Full storage, and a tab running the page from before undo. Both say that they couldn't save, and neither harmed what was stored, though README.md warns that the old tab would.
- Going back to a page after another tab had played on, odd addresses, held keys, keys in a dialog, a double click, a drag that ends off the canvas, and windows from 320 to 1280 px wide.

Sound, real touch and other browsers weren't tried.

## 2027-01-09, again, at 27f4f0f

This looked where the review above didn't. The code hasn't changed since, so its bug and its questions still stand.

### Bug: a press on the outer part of a tuft in view is refused, and loses the word

- **Input.** With nothing saved, open `?sheep=lamb-1` in a window of 1280 by 800. Click the blue T (tuft 20). Then click the blue H (tuft 15) at (400, 190), which is on its blue wool, between the letter and the tuft's top edge.
- **Right answer.** The trace reads TH. That tuft is drawn there, it's in view, and it touches the T. README.md says that a word is traced by tapping through neighboring tufts.
- **What it did.** It dropped the T, and said "That wool is out of reach." A drag that starts on that spot traces nothing.

It happens on the outer side of the top and bottom rows, and is worst near the neck and the tail. I saw it on 7 of the 13 tufts in the top rows of lamb 1 and ram 9, and on the bottom blue tuft of each. The top blue tuft of a lamb, a ewe or a ram refuses about 30% of the blue in its upper half. On a phone of 375 by 667, a touch 11 px above the middle of the H is enough. It costs only the word being traced, and no coins or patience.

### For the owner to decide

1. **A card's word can be traced through the wrong tufts, and then it spoils itself.** On lamb 3, drag CUSTARD (30, 35, 31, 26, 27, 22, 17) and cut it. The page says "CUSTARD came away cleanly.", and the card strikes out CUSTARD and BUTTER. The only warning is "A find of your own!" The ticket's case 5 depends on such a stroke, but README.md lists as tested "that no word of the sequence can be traced through the wrong tufts". That holds only for the word whose turn it is. In a model of the rules, a later word had such a route along the card on 105 lambs, 180 ewes and 200 rams, of the first 300 of each.
2. **The card promises a whole fleece when it can no longer be followed.** On lamb 1, roll up and down six times, and cut THREAD and SHAWL. Patience is 0, and four of the five words that are left are out of view. The card still says "Cut these in order for one whole fleece.", and marks PLAID as next. Only a word that spoils the card could win back a roll.
3. **Some plain words are still refused.** SPILT gets "That isn't in the word list." on lamb 215 and ewe 237. LEARNT and SPOILT are missing too, though SPELT, BURNT and DREAMT are there.

### What else was tried

These showed no fault. They were in the built site, in Chromium, unless a model is named.

- Emulated touch: drags, taps, a second finger, a canceled touch, and a double tap on Keep shearing, which has Hint beneath it on a phone.
- 3,600 random pointer moves, presses and keys on three sheep, with keys in the middle of drags. None crashed, and each sheep's figures were the same after a reload.
- The page from before soothing, rebuilt with today's toolchain. A save that it made of case 5 went from 97 to 100 in today's page. Left open beside today's page, it said that it couldn't save, and harmed nothing.
- Blocked storage, going back while Start over is asking, "New sheep" while another tab reorders it, the shared text, and the sheep of the day on both sides of the date line.
- Four of the longest messages, put into the bar at eight widths from 320 to 1280 px. None overflowed, or moved the sheep or Cut. I also looked at a phone on its side, and at the verdict in dark mode with reduced motion.
- A snip and a bleat, rendered to samples. Neither is silent or clipped, and Mute lasts through a reload.
- In the model, cutting any one card word early, where it leaves no scraps, on those 900 sheep. Following the card from there always gave a whole fleece. A straight drag between two neighbors never picks up a third tuft.

Nobody has listened to the sound, and a real touch screen and other browsers still weren't tried.
