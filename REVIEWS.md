# Reviews

## 2027-01-08, at 10b37a3

I read the rules, the bees and the controls, and tried the page in Chromium, with its software GPU. There was no real phone or screen reader.

- **Three random sessions** of 110 strokes and presses, through winter, starving and New comb. The ledger always balanced, the jars matched it, no other button changed them, and a starved colony stayed starved.
- **Give a jar back:** a double click, and a hold while a second finger harvests, the window changes size or the GPU is lost. Each hold stopped when it should.
- **The layout** in 35 windows, and the page after starving in three.
- **Whole years,** run without the page: two or three left alone in each of 26 windows, 15 new combs, and 12 harvests in autumn or winter, 8 of them given back.

### Bugs

**1. On a small upright phone, Give a jar back covers the comb when the page opens.**
- Input: open the page at 320 by 454, which is about what a 320 by 568 phone has left between its browser's bars.
- Right answer: the button is clear of the comb. The ticket says that on a phone, either way up, it "mustn't cover the comb when the page opens".
- What it did: the button lies over 275 cells, and its panel over 889, which is the comb's upper left as far in as the pollen. It's much the same at 412 by 400, as in a split screen. The panel also covers 408 cells at 500 by 500, and 239 at 560 by 560. At 568 by 260, which is that phone on its side, it hides the prompt's first words.

**2. Harvest can stick on, and take honey with no key or button down.**
- Input: at 1280 by 800, pause, choose Harvest and give the scene the focus. Rest the mouse at (640, 330), over the nursery. Hold Space, move the mouse by one pixel, press Tab, and let go of Space. Then move the mouse to (400, 200) and on to (900, 200), pressing nothing. Going to another tab and back, in place of pressing Tab, does the same.
- Right answer: the jars stay empty. README.md says that Space drags "while it's held". They do stay empty if the mouse doesn't move by that pixel.
- What it did: it harvested all along the mouse's path, which made 12 full jars and 79 portions.

### For the owner to decide

- **Should giving every jar back undo a harvest?** At 1280 by 800 with Seasons on, harvest the whole comb on day 182, and give all 58 jars back before the next tick. The comb holds 58 jars again, and isn't called light for winter. But the page later says "The bees starved on day 267. You took 0 jars." Left alone, they live. They also starve if it's done on day 183 or 200, though not on day 93. The jars go where the ticket says, and README.md says that the 55 jars are no promise, but the page gives a beginner no hint of why her bees died.
- **Should a colony that's left alone survive in any window?** README.md only promises that at 1280 by 800. Open at 768 by 954, as on an upright tablet, turn Seasons on, and touch nothing: "The bees starved on day 270. You took 0 jars." They also starve in their first winter at 810 by 1010, 1024 by 1292 and 640 by 800, and in their third at 768 by 1024. Those wild meadows have 53 to 60 clovers, where 1280 by 800 has 94. The notebook does warn that the comb is light.
- **Should a clumsy pinch harvest?** At 390 by 800 with Harvest in hand, a pinch whose first finger slides 11 pixels before the second lands takes 3 jars and 156 portions.
- **Is the panel of three habits a prompt?** After the bees have starved, it still says "Bees who each see a few cells sort thousands of them. Watch how:".
- **Should the page name the plants that are out of bloom?** The four are easy to tell apart, but only README.md says that a gray pod is a poppy, or a fork of straw a cornflower.
- **Should a jar that won't fit be poured in part?** Harvest everything on day 93, and on day 182 only 59 of the 62 jars go back. The comb is then full, and the colony lives, so I saw no harm in it.

## 2027-01-08, a second look, at 11634b9

I looked where the review above didn't: the knife, following a bee, flowers far from the comb, and two pointers at once. The page ran in Chromium, with its software GPU, and with touch, a pen and high contrast emulated. I didn't try that review's two bugs again, and the code hasn't changed since.

- **The knife's proved rules held on the page.** A half turn reversed a row of cells, and a second one put it back. Two whole turns backward changed nothing. The counts and the ledger stayed the same through a Jumble and a resize with a piece out.
- **Mending,** run without the page: 41 pieces of a click's size, in five windows, and 48 with a radius of 19 to 26. All mended in the time that README.md gives. The slowest of each took 20 and 329 days.
- **Long runs,** also without the page: 2,900 days left alone, with Seasons on and with it off, 500 days in six other windows, and 12 single clicks of Harvest in autumn. No colony starved, and with Seasons off none fell below 95% sorted.
- **Extremes:** windows from 1 by 1 to 9,000 by 300, and 3,822 plants on Fast. Nothing panicked or stalled.

### Bugs

**1. With flowers far from the comb, the notebook says that the rings are being sorted out while they get worse, and asks for nothing.**
- Input: at 1280 by 800, pause on day 3 and press Frost. With the Knife, drag the meadow from (1100, 600) to (300, 100). Brush sunflowers from (700, 660) to (1100, 660). Brush poppies from (700, 550) to (1100, 550), and from (900, 440) to (1100, 440). That's 123 nectar plants and 183 pollen plants, and the notebook asks for no more. Choose Fast.
- Right answer: the rings last, or the notebook says what they need. README.md says that "sowing what the notebook asks for is enough to keep the rings for 500 days", though it was only tried from six meadows.
- What it did: on day 90 it said "The rings are broken. No bee knows it, but their habits are sorting it out." It still said so on day 508, by when the score had sunk from 89% to 79%, and a wide band of empty cells lay between the young and the pollen. It never warned of anything. Without the page, five of nine meadows that were sown until the notebook stopped asking ended below 90%. The four nearest the comb kept their rings.

**2. Following a forager loses her, if her flower is outside the opening view.**
- Input: press Frost, drag the meadow and sow the sunflowers as in bug 1. Run on Normal for three seconds, and click the Foragers habit. Pause when the caption changes to "bringing home sunflower honey".
- Right answer: she's in view, at her flower. README.md says that you follow a bee "to see what she senses and where she's going". She is in view if you press Show all after sowing.
- What it did: the view stopped at the corner of the opening view, and she flew on out of the window. It showed grass and other bees, with neither her nor any flower, while the caption went on describing her.

**3. On a small phone, a followed bee is hidden behind her own caption.**
- Input: open the page by touch at 667 by 300, which is about what a 375 by 667 phone on its side has left under its browser's bars. Pause, tap Notebook, and tap the Nurses habit.
- Right answer: she can be seen, as she can at 390 by 800. Seeing her is what following is for.
- What it did: it put her in the middle of the window, under the panel that says "This nurse is going to the nearest honey that she senses". Only the top half of her hexagon showed. The panel covers the middle at 640 by 280, 568 by 260 and, upright, 360 by 512 too. It didn't in eight other phone windows.

**4. If a mouse or a pen moves while a finger is down, the tool sweeps the whole line between them.**
- Input: at 1280 by 800 on a touch screen, pause and choose Harvest. Rest the mouse at (950, 200). Put a finger on the nursery at (640, 330), move the mouse by one pixel with no button down, and lift the finger.
- Right answer: the jars stay empty, since the finger never left the nursery and the mouse was never pressed. They do stay empty if the mouse moves after the finger lifts.
- What it did: it took 6 full jars and 18 portions. A hovering pen does the same. With Mow, a finger at (100, 560) and the mouse at (1150, 600), it mowed 90 plants, where the tap alone mows 8.

**5. In a light high-contrast theme, the chosen tool and pace can't be read.**
- Input: open the page with forced colors on and a light color scheme, and choose Harvest and Pause.
- Right answer: their labels can be read, as all the other buttons' can.
- What it did: both are nearly white on pale cream, and all but vanish. A dark theme is fine.

### For the owner to decide

- **Should the meadow and the sky turn a piece that's out?** Press Cut for me, and click once on the sky at (150, 300). The piece turns halfway around and goes back in, and the score falls from 99% to 78%. Dragging the meadow turns it too. README.md says that with the knife in hand, dragging the meadow or the sky looks around, and the prompt only says "Drag the piece to turn it."
- **Should letting a bee go bring back the pace that you chose?** Follow a bee, choose Fast, and then choose Clover. That lets her go, and the pace drops to Normal. README.md doesn't say that following changes the pace.
