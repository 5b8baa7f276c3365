# Reviews

## 2027-01-09, at c4cb2ea

I drove the built page in Chromium, with real clicks, keys and storage. Below, "fill the storage" means writing junk to `localStorage` until the browser refuses, and "make room" means removing it. Each case starts with nothing saved. The net loft has its splice at 319 remade, and is played at 3¾ ips with tracks 1 and 2, unless the case says otherwise.

### Bugs, worst first

**1. Looking at a box in a second tab throws away the work that the first tab hasn't been able to save.**
- Input: open two tabs. In the first, record all of The net loft's side A and flip. Fill the storage, record all of side B, and go to the shelf, which says "6 of 6 preserved". In the second tab, open The net loft and press Map.
- Right answer: the first tab still has 6 of 6. README.md says that nothing discards a transfer without a yes, that an older one is never saved over a newer, and that a refused save is tried again. The notice says "You can carry on", and warns only of a reload or closing the tab. Going to another stage does count as a change, but the second tab's transfer is the older one, with no work of its own.
- What it did: the first tab dropped to "3 of 6 preserved" and "Under way". Side B's pass was gone, with no question and no word that it had gone.
- It also happens when the first tab has another box open, and when room is made before the second tab's press. The notice then goes at the next save, as if everything had been kept.
- It undoes a verdict too, which is meant to be final. Go solo, record both sides and add the line A / 1+2 / 3¾. Fill the storage, add B / 3+4 / 3¾ and hand in, which gives "Not passed" and shows the missing line. In the second tab, open the box and press Inspect, then Label. The first tab is back in a solo under way, with one line and no verdict.

**2. After a refused stamp and another tab's saved one, a tab stops saving stamps, and the stamp is lost.** Earlier closing notes mention this one, and it's still there.
- Input: open two tabs. In the first, record The net loft's side A, flip, fill the storage and record side B, which earns "Archive quality". Make room. In the second tab, take The flood to "Archive quality". In the first, open The net loft, go to Transfer and press Track 3 twice. Then press Start over and "Give it up", and reload.
- Right answer: the first change after there's room saves the stamp and ends the notice, and both boxes keep "Archive quality". README.md says that the page "tries again at each change", and that a stamp never drops.
- What it did: the first tab saved its transfer but never its stamp, never showed The flood's stamp, and went on saying "This browser won't save your work". After the reload, The net loft had no stamp.

**3. One sweep of the slider ends the warning about splices that haven't been looked at.** This one is minor.
- Input: open The net loft, and drag "Wind by hand" from one end to the other in about a second, with no pause. Repair nothing, and press Thread.
- Right answer: "There are splices on this reel that you haven't looked at." README.md says that the warning stays "until the bench has stopped at each one", and each was in view for about a twentieth of a second.
- What it did: it gave no warning, and the tape then snapped at 319 when it was played. A sweep of half a second did the same, and one of 0.3 s kept the warning.

### For the owner to decide

- **Damaged stamps go without a word.** With the saved `stamps` text cut short, the shelf showed no stamps and no notice, though a damaged transfer gets one. Should it say so?
- **"Passed solo" can be forged.** Setting `passed-solo/unmarked` to `true` in the browser's storage marks the unmarked box as passed. Writing two good passes and a full count into a failed solo's save gives it a passing verdict. A page with no server can't prevent that, so it matters only if the mark decides who's trusted with a real reel.
- **Of two tabs' saves at the same instant, one is lost,** as README.md says. I lost one of two switch presses in 20 tries out of 20, and the tabs agreed afterward each time. It took a timer to do it, and I'd leave it.

### Tried, with nothing found

- About 1,250 random actions on the four named reels, with snaps, repairs, flips and reloads. At 161 stops, the Map's grade and four figures and the shelf's count matched a model that I wrote from the rules, and the two reels added up.
- A perfect solo and a failed one, a line seen from the wrong side, and double clicks on Remove, Hand in, Start over and Flip reel.
- Each field of a save set to a negative number, a huge one or an empty list, and storage that's blocked altogether.
- A reload and a hidden tab while the tape runs, a frozen tab, and one that's brought back by the Back button.
- Shortcuts in dialogs, with Ctrl and in capitals, threading by dragging, pressing the strip, and the Transfer stage and Map at 360 pixels.
- A log of 1,000 passes, whose Map opened in under a second. Scrolling a log of 120 showed every row.

I didn't play an unmarked reel, listen to the sound, or try a screen reader, a touch screen or another browser.

## 2027-01-09, at da70ed9

A second look, at what the review above left out. I drove the built page in Chromium, with its touch and high-contrast emulation where a case says so. The code hasn't changed, so that review's three bugs are still open, and I didn't repeat them. I found no new way to lose work, and no wrong grade, count or verdict.

### Bugs, worst first

**1. Words that played mixed are captioned as clear once the other voice stops. In a solo, nothing then says that the take was bad.**
- Input: open Market day and go solo. Remake the splices at 146 and 315, and thread. Record from 0 at 3¾ ips with tracks 1 and 3, and stop at 220.
- Right answer: the words that played over Salim's still look mixed, or are dropped, so that only "n our oven." reads as clear. The brief has captions show speech as "mixed with another voice", and README.md says that a solo's captions have "only the words as they sound". The handbook tells a solo learner to "go by the words".
- What it did: the caption was jumbled for as long as both voices ran. Then it was rewritten as "On Sundays the whole street brought its dinners to cook in our oven.", which is just what a perfect take shows, and it stayed up with the tape stopped. After hand-in, that passage was "Missed: partly recorded mixed", with only "n our oven." captured. Nell's second line does the same at 410.
- Outside a solo, the same clean sentence comes with her name and the "clear" lamp, but the note does say that part was missed. The lamp is as README.md describes it. The fault is in the earlier words.

**2. On a phone, the tape's end can't be picked up again partway through threading.**
- Input: on a touch screen 390 pixels wide, open The net loft and press Thread. Drag the loose end to each part in turn, lifting the finger after each, and putting it down again on the very middle of the green end.
- Right answer: each drag leads the tape to its part. The page says "Drag the loose end of the tape along its path", and the same drags work with a mouse at 360 pixels, and by touch at 768.
- What it did: the drags to the capstan gap and the shut-off arm did nothing, and gave no message. The touch went to a nearby part's label. That's with a fingertip 24 pixels across. At 360 pixels the drag to the heads failed too, and at 412 only the one to the shut-off arm did. With a pinpoint touch, two failed at 360 and one at 390.
- One unbroken drag works, and so does tapping each part.

**3. On some unmarked reels, one of the Map's tags covers the next.** This one is minor.
- Input: record any pass on an unmarked reel that has short passages at 1⅞ ips on a long tape, and open the Map in a window 920 pixels wide. One such reel has the seed 828986884, with an oozing splice at 324 and yellowed ones at 790 and 1015.
- Right answer: the tags read "1 ▶ at 1⅞" and "2 ▶ at 1⅞". README.md lists, among what's tested, that none of the map's words are cut off.
- What it did: the second tag hid the first one's fraction, so that it read "1 ▶ at 1", a speed that doesn't exist. Of 100 drawn reels, tags overlapped on 12 at 920 pixels, on 13 at 360, and on 1 at 1280, some only slightly.

### For the owner to decide

- **In high-contrast mode, the lamps and the map's colors vanish.** With forced colors on, all five lamps look alike, the legends have no swatches, the strip has no head, and captured speech is as blank as garbled speech. The note, the gauge and each passage's line still tell the story. Should the page support that mode?
- **A screen reader gets nothing from the needles.** Each is just an image named "Level on track 1", and so on, with no level. Yet the note says "Switch on one whose needle moves", and the handbook says to go by the needles in a solo. I read Chromium's accessibility tree, and didn't use a screen reader.
- **The magnetic viewer always numbers tracks with side A up, and its note doesn't say so.** Turn Used twice to side B, and wind the bench to 100. The note says "on track 2", while the machine plays that voice on track 3. The only hint is the A on the bench's reel. A label is numbered with the line's own side up, so this could cost a solo, though it may be meant as part of the test.

### Tried, with nothing found

- Ten solos on unmarked reels, with the clock at double speed, taking the passages in random order by the Map's remedies for the same reel. Four had a reload before the label. The eight whole ones passed with "Archive quality", and the two that skipped a passage failed. The viewer, captions, label marks and shelf agreed each time.
- The sound, measured at the output. It's silent after Stop, while winding, when muted, in the handbook and at the shelf, and muting works with full storage. I didn't listen to it.
- A double click on a box, whose second click lands on the strip, and Enter held on Hand in and Start over. None of them did anything unasked.
- Shortcuts after the focused key has become disabled, and after a click outside the page's controls.
- Recording with 500 passes in the log and the processor slowed four times. The tape kept its speed, at about 35 frames a second.

I didn't try a real phone or another browser.
