# Reviews

## 2027-01-08, at 10b37a3

I read the rules, the bees and the controls, and tried the page in Chromium, with its software GPU. There was no real phone or screen reader.

- **Three random sessions** of 110 strokes and presses, through winter, starving and New comb. The ledger always balanced, the jars matched it, no other button changed them, and a starved colony stayed starved.
- **Give a jar back:** a double click, and a hold while a second finger harvests, the window changes size or the GPU is lost. Each hold stopped when it should.
- **The layout** in 35 windows, and the page after starving in three.
- **Whole years,** run without the page: two or three left alone in each of 26 windows, 15 new combs, and 12 harvests in autumn or winter, 8 of them given back.

### Bugs

**1. On a small upright phone, Give a jar back covers the comb when the page opens.**
- Input: open the page at 320 by 454, which is about what a 320 by 568 phone has left between its browser's bars.
- Right answer: the button is clear of the comb. The ticket says that on a phone, either way up, it "mustn't cover the comb when the page opens".
- What it did: the button lies over 275 cells, and its panel over 889, which is the comb's upper left as far in as the pollen. It's much the same at 412 by 400, as in a split screen. The panel also covers 408 cells at 500 by 500, and 239 at 560 by 560. At 568 by 260, which is that phone on its side, it hides the prompt's first words.

**2. Harvest can stick on, and take honey with no key or button down.**
- Input: at 1280 by 800, pause, choose Harvest and give the scene the focus. Rest the mouse at (640, 330), over the nursery. Hold Space, move the mouse by one pixel, press Tab, and let go of Space. Then move the mouse to (400, 200) and on to (900, 200), pressing nothing. Going to another tab and back, in place of pressing Tab, does the same.
- Right answer: the jars stay empty. README.md says that Space drags "while it's held". They do stay empty if the mouse doesn't move by that pixel.
- What it did: it harvested all along the mouse's path, which made 12 full jars and 79 portions.

### For the owner to decide

- **Should giving every jar back undo a harvest?** At 1280 by 800 with Seasons on, harvest the whole comb on day 182, and give all 58 jars back before the next tick. The comb holds 58 jars again, and isn't called light for winter. But the page later says "The bees starved on day 267. You took 0 jars." Left alone, they live. They also starve if it's done on day 183 or 200, though not on day 93. The jars go where the ticket says, and README.md says that the 55 jars are no promise, but the page gives a beginner no hint of why her bees died.
- **Should a colony that's left alone survive in any window?** README.md only promises that at 1280 by 800. Open at 768 by 954, as on an upright tablet, turn Seasons on, and touch nothing: "The bees starved on day 270. You took 0 jars." They also starve in their first winter at 810 by 1010, 1024 by 1292 and 640 by 800, and in their third at 768 by 1024. Those wild meadows have 53 to 60 clovers, where 1280 by 800 has 94. The notebook does warn that the comb is light.
- **Should a clumsy pinch harvest?** At 390 by 800 with Harvest in hand, a pinch whose first finger slides 11 pixels before the second lands takes 3 jars and 156 portions.
- **Is the panel of three habits a prompt?** After the bees have starved, it still says "Bees who each see a few cells sort thousands of them. Watch how:".
- **Should the page name the plants that are out of bloom?** The four are easy to tell apart, but only README.md says that a gray pod is a poppy, or a fork of straw a cornflower.
- **Should a jar that won't fit be poured in part?** Harvest everything on day 93, and on day 182 only 59 of the 62 jars go back. The comb is then full, and the colony lives, so I saw no harm in it.
