# Reviews

## 2027-01-09, at c4cb2ea

I drove the built page in Chromium, with real clicks, keys and storage. Below, "fill the storage" means writing junk to `localStorage` until the browser refuses, and "make room" means removing it. Each case starts with nothing saved. The net loft has its splice at 319 remade, and is played at 3¾ ips with tracks 1 and 2, unless the case says otherwise.

### Bugs, worst first

**1. Looking at a box in a second tab throws away the work that the first tab hasn't been able to save.**
- Input: open two tabs. In the first, record all of The net loft's side A and flip. Fill the storage, record all of side B, and go to the shelf, which says "6 of 6 preserved". In the second tab, open The net loft and press Map.
- Right answer: the first tab still has 6 of 6. README.md says that nothing discards a transfer without a yes, that an older one is never saved over a newer, and that a refused save is tried again. The notice says "You can carry on", and warns only of a reload or closing the tab. Going to another stage does count as a change, but the second tab's transfer is the older one, with no work of its own.
- What it did: the first tab dropped to "3 of 6 preserved" and "Under way". Side B's pass was gone, with no question and no word that it had gone.
- It also happens when the first tab has another box open, and when room is made before the second tab's press. The notice then goes at the next save, as if everything had been kept.
- It undoes a verdict too, which is meant to be final. Go solo, record both sides and add the line A / 1+2 / 3¾. Fill the storage, add B / 3+4 / 3¾ and hand in, which gives "Not passed" and shows the missing line. In the second tab, open the box and press Inspect, then Label. The first tab is back in a solo under way, with one line and no verdict.

**2. After a refused stamp and another tab's saved one, a tab stops saving stamps, and the stamp is lost.** Earlier closing notes mention this one, and it's still there.
- Input: open two tabs. In the first, record The net loft's side A, flip, fill the storage and record side B, which earns "Archive quality". Make room. In the second tab, take The flood to "Archive quality". In the first, open The net loft, go to Transfer and press Track 3 twice. Then press Start over and "Give it up", and reload.
- Right answer: the first change after there's room saves the stamp and ends the notice, and both boxes keep "Archive quality". README.md says that the page "tries again at each change", and that a stamp never drops.
- What it did: the first tab saved its transfer but never its stamp, never showed The flood's stamp, and went on saying "This browser won't save your work". After the reload, The net loft had no stamp.

**3. One sweep of the slider ends the warning about splices that haven't been looked at.** This one is minor.
- Input: open The net loft, and drag "Wind by hand" from one end to the other in about a second, with no pause. Repair nothing, and press Thread.
- Right answer: "There are splices on this reel that you haven't looked at." README.md says that the warning stays "until the bench has stopped at each one", and each was in view for about a twentieth of a second.
- What it did: it gave no warning, and the tape then snapped at 319 when it was played. A sweep of half a second did the same, and one of 0.3 s kept the warning.

### For the owner to decide

- **Damaged stamps go without a word.** With the saved `stamps` text cut short, the shelf showed no stamps and no notice, though a damaged transfer gets one. Should it say so?
- **"Passed solo" can be forged.** Setting `passed-solo/unmarked` to `true` in the browser's storage marks the unmarked box as passed. Writing two good passes and a full count into a failed solo's save gives it a passing verdict. A page with no server can't prevent that, so it matters only if the mark decides who's trusted with a real reel.
- **Of two tabs' saves at the same instant, one is lost,** as README.md says. I lost one of two switch presses in 20 tries out of 20, and the tabs agreed afterward each time. It took a timer to do it, and I'd leave it.

### Tried, with nothing found

- About 1,250 random actions on the four named reels, with snaps, repairs, flips and reloads. At 161 stops, the Map's grade and four figures and the shelf's count matched a model that I wrote from the rules, and the two reels added up.
- A perfect solo and a failed one, a line seen from the wrong side, and double clicks on Remove, Hand in, Start over and Flip reel.
- Each field of a save set to a negative number, a huge one or an empty list, and storage that's blocked altogether.
- A reload and a hidden tab while the tape runs, a frozen tab, and one that's brought back by the Back button.
- Shortcuts in dialogs, with Ctrl and in capitals, threading by dragging, pressing the strip, and the Transfer stage and Map at 360 pixels.
- A log of 1,000 passes, whose Map opened in under a second. Scrolling a log of 120 showed every row.

I didn't play an unmarked reel, listen to the sound, or try a screen reader, a touch screen or another browser.
