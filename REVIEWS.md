# Reviews

## 2027-01-09, at 3ff090f
Three bugs, all in the page's controls. I found none in the ledger, the runners or the lesson.

### What I tried
- **On the page, in Chromium:** ten rounds of R and then B, reading every keeper's card after each; 40 lesson runs against a separate model; B while a lesson's runner heads for an heir or turns back from a ruin; one keeper left, 400 nuts, and digging until there's no room; held keys, Enter held on a button, keys behind the guide, and double clicks; 150 random steps; and over 100 window sizes, with a mouse and with a touch screen.
- **On the world:** 20 runs of 60 random deeds from 390 nuts, checked by the onlooker, and two runs of 20 minutes of "Life goes on".
- **Not tried:** a real GPU, a real phone, or sound. The touch screen is Chromium's emulation, and other fonts could shift the sizes below.

### Bugs, worst first
Each starts in the opening scene, with "Life goes on" off. A touch screen is `add_touch_screen()` before the page loads.

1. **On a short phone, buttons cover a hoard, and tapping a nut there retires a keeper.**
   - *Input:* a touch screen of 375 by 553. Tap at (153, 407), which is Sky's nut of color 188°.
   - *Right:* a search for that nut, as happens at the same place and size without a touch screen. README.md says that no button covers a hoard, from 320 by 340 up.
   - *Seen:* "Indigo retired", and 9 burrows. It's the same while a lesson is asking for a color. Of Sky's 19 nuts, 4 lie under Retire and 12 under Scatter, where a tap adds 6 nuts. Nuts are under those buttons at 320 by 568 and 360 by 560 too. With a touch screen, buttons reach into the hoards' circle in 9 of the 70 tested sizes.
2. **On a short, wide touch screen, "Life goes on" can't be reached.**
   - *Input:* a touch screen of 1024 by 521, which is one of the 70 sizes, or of 780 by 280, as for a phone on its side. To get there, resize the window.
   - *Right:* the switch is in the window, as it is at both sizes with a mouse. It's on at the start and has no key, and it's how a viewer keeps the ring from changing outside a lesson.
   - *Seen:* it lies wholly below the window, starting at y = 522 and y = 284, and swiping doesn't scroll to it. It's partly cut off at 1024 by 530 and 568 by 320.
3. **A double click on Retire retires two keepers, and one can't be brought back.**
   - *Input:* double-click the Retire button, and press B twice.
   - *Right:* one keeper retires, and B restores the ring. README.md says "A double click acts once, except on the grass."
   - *Seen:* Indigo and Mint retire. Mint comes back, and then "There's nobody to bring back." A double click on Dig digs two burrows. If that sentence is meant for the clearing alone, it's README.md that's wrong.

### For the owner to decide
- **"Life goes on" often spoils the undo in about half a minute.** The ticket has Bring back work "however long ago that was", and README.md makes an exception for a burrow dug within 15°. That exception is common. With the switch on, as it is at first, touch Sky, wait 35 seconds and press B. The news has "Sky dug a burrow", of a newcomer, and Bring back is refused for want of room. In 100 such runs of the world, 45 were refused, 9 had a later retirement, and 46 worked. Should life keep clear of the latest ruin?
- **Touching the ruin spoils it too.** Touch Sky, touch the same place two seconds later, and press B. The second touch digs a newcomer, also called Sky, so Bring back is refused and the old keeper's shortcuts are gone for good. Should the returning keeper replace such a newcomer?
