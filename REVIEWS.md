# Reviews
The bugs and questions in the two reviews of 2027-01-09 have been settled. README.md gives three of them as limits, and a pinch still doesn't zoom. The rest are fixed.

## 2027-01-09, at 3ff090f
Three bugs, all in the page's controls. I found none in the ledger, the runners or the lesson.

### What I tried
- **On the page, in Chromium:** ten rounds of R and then B, reading every keeper's card after each; 40 lesson runs against a separate model; B while a lesson's runner heads for an heir or turns back from a ruin; one keeper left, 400 nuts, and digging until there's no room; held keys, Enter held on a button, keys behind the guide, and double clicks; 150 random steps; and over 100 window sizes, with a mouse and with a touch screen.
- **On the world:** 20 runs of 60 random deeds from 390 nuts, checked by the onlooker, and two runs of 20 minutes of "Life goes on".
- **Not tried:** a real GPU, a real phone, or sound. The touch screen is Chromium's emulation, and other fonts could shift the sizes below.

### Bugs, worst first
Each starts in the opening scene, with "Life goes on" off. A touch screen is `add_touch_screen()` before the page loads.

1. **On a short phone, buttons cover a hoard, and tapping a nut there retires a keeper.**
   - *Input:* a touch screen of 375 by 553. Tap at (153, 407), which is Sky's nut of color 188°.
   - *Right:* a search for that nut, as happens at the same place and size without a touch screen. README.md says that no button covers a hoard, from 320 by 340 up.
   - *Seen:* "Indigo retired", and 9 burrows. It's the same while a lesson is asking for a color. Of Sky's 19 nuts, 4 lie under Retire and 12 under Scatter, where a tap adds 6 nuts. Nuts are under those buttons at 320 by 568 and 360 by 560 too. With a touch screen, buttons reach into the hoards' circle in 9 of the 70 tested sizes.
2. **On a short, wide touch screen, "Life goes on" can't be reached.**
   - *Input:* a touch screen of 1024 by 521, which is one of the 70 sizes, or of 780 by 280, as for a phone on its side. To get there, resize the window.
   - *Right:* the switch is in the window, as it is at both sizes with a mouse. It's on at the start and has no key, and it's how a viewer keeps the ring from changing outside a lesson.
   - *Seen:* it lies wholly below the window, starting at y = 522 and y = 284, and swiping doesn't scroll to it. It's partly cut off at 1024 by 530 and 568 by 320.
3. **A double click on Retire retires two keepers, and one can't be brought back.**
   - *Input:* double-click the Retire button, and press B twice.
   - *Right:* one keeper retires, and B restores the ring. README.md says "A double click acts once, except on the grass."
   - *Seen:* Indigo and Mint retire. Mint comes back, and then "There's nobody to bring back." A double click on Dig digs two burrows. If that sentence is meant for the clearing alone, it's README.md that's wrong.

### For the owner to decide
- **"Life goes on" often spoils the undo in about half a minute.** The ticket has Bring back work "however long ago that was", and README.md makes an exception for a burrow dug within 15°. That exception is common. With the switch on, as it is at first, touch Sky, wait 35 seconds and press B. The news has "Sky dug a burrow", of a newcomer, and Bring back is refused for want of room. In 100 such runs of the world, 45 were refused, 9 had a later retirement, and 46 worked. Should life keep clear of the latest ruin?
- **Touching the ruin spoils it too.** Touch Sky, touch the same place two seconds later, and press B. The second touch digs a newcomer, also called Sky, so Bring back is refused and the old keeper's shortcuts are gone for good. Should the returning keeper replace such a newcomer?

## 2027-01-09, a second look, at 52ff0c3
Three more bugs: two touches that do what nobody asked for, and one in the lesson's names. I found none in the ledger, the runners or the lesson's rules. The code hasn't changed since the review above, so its bugs stand.

### What I tried
- **On the page as `stet run` serves it, in real time:** Caps Lock, chimes on, 100 searches at once among 400 nuts, a pinch, a resting finger, the guide, refusals' notices, the lesson's card on five small touch screens, and larger default fonts.
- **In a test's tab:** losing the GPU in the middle of a hop, keys with Ctrl, Alt and Meta, keys after the focused button has gone, 16 window sizes with the news full, and touching a nut twice.
- **On the world:** 24 hours of "Life goes on", and 150 full rings through 60 digs, retirements and returns. No nut was seen out of bounds. I also laid out the lesson's names from 14,000 doors, in rings with ruins.
- **Not tried:** a real GPU, a real phone, or listening. The touch screen is Chromium's emulation, and other fonts could shift the pixels below.

### Bugs, worst first
Each starts in the opening scene, with "Life goes on" off. Places are in pixels from the window's top left.

1. **Touching a nut that's already being sought plants another nut, or retires a keeper.**
   - *Input A:* in a window of 1000 by 592, click Sky's nut of color 169°, at (500, 544), three times, 0.6 seconds apart. Wait 20 seconds.
   - *Input B:* in the same window, press N 42 times, and wait two minutes. Click (531, 64), which is a nut beside Poppy's head, where the hint says "Search for this nut". Click it again a second later.
   - *Right:* one search, for that nut. A later touch on it does nothing, or says that it's being sought. README.md says "A touch goes to the keeper or the nut that's under it", and the nut lies there until its searcher comes.
   - *Seen:* in A, three nuts are planted, and two of them were never touched. Each of the 150 opening nuts passes a second touch to a neighbor. In B, "Poppy retired", and "40 nuts went to Amber." That needs no full ring: in the 24 hours, with under 200 nuts, some nut would have done it at 154 of 1,440 checks.
2. **A double click on "Back to the clearing" also acts on the clearing, and can retire a keeper.**
   - *Input:* on a touch screen of 844 by 390, open "How it works", and scroll to its end. Tap the right end of "Back to the clearing", at (387, 324), twice, 0.12 seconds apart.
   - *Right:* the guide closes, and the ring is as it was. README.md says "A double click acts once, except on the grass."
   - *Seen:* "Sky retired", and 9 burrows. At the button's middle, (315, 324), a nut is searched for and planted. With a mouse at 1366 by 768, a double click at (566, 710) scatters 6 nuts, and one at (610, 710) plants a nut.
3. **In a lesson on a phone, a ruin's name can cover a keeper's.**
   - *Input:* on a touch screen of 390 by 750, dig at 134° and 173°, by tapping (290, 467) and (211, 506). Wait until there are 0 to repair. Open the lesson, pick Saffron and 250°, and retire Fern.
   - *Right:* every name and way can be read. README.md says that at this size "no name covers another in random rings".
   - *Seen:* with 11 burrows, the sign "Fern's ruin, eighth" lies over "Clover, next door", which reads "Clove" and "next do". The card is right. It's rare: names overlapped from 45 of the 14,000 doors, and from none where nothing had been dug first.

### For the owner to decide
- **A finger can't look without acting.** README.md says to rest a finger to see where a keeper's shortcuts lead. At 390 by 750, rest one on Sky for two seconds and lift it, and Sky retires. Sliding it off onto the buttons first scatters 6 nuts instead. Should a long rest, or a slide, do nothing?
- **A pinch acts too, and doesn't zoom.** Spreading two fingers from near the middle out to Sky and Poppy retired Sky. README.md allows that, as "Of two fingers, only the first that's lifted acts". Should a second finger cancel the touch?
- **A nut can be filed behind a keeper's head, where touching it retires the keeper.** After input B's scattering, the nut of color 4° lies at (541, 66), behind Poppy. There was such a nut at 297 of the 1,440 checks. The tests allow it, but README.md says that no nut is hidden. Should those places be left empty?
