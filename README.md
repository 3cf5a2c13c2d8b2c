# Order in the Comb

One huge honeycomb hangs over a meadow. The queen lays near the young, foragers unload wherever there's room, and nurses take food from the nearest cell. No bee has a plan, but the comb sorts itself into a nursery that's edged with pollen and surrounded by honey. It's written in Stet, and drawn by WebGPU.

- **Brush the meadow.** Sunflowers and clover give honey, and poppies and cornflowers give pollen. Each flower's food has its own color, so you can see where it ends up. Mow them, and the bees live on their stores.
- **Cut out a piece** with the knife, drag it around, and let go. On Fast, the rings mend in about half a minute.
- **Follow a bee.** Click on one, or on one of the three habits, to see what she senses and where she's going. Point at a cell to learn what's in it.
- **Try something drastic:** jumble every cell, send a frost, or begin with an empty comb.
- **Zoom** by wheel, pinch or buttons. Drag the comb to look around, unless you're holding the knife.

To run it:

    stet run      # serves it at http://127.0.0.1:8080
    stet prove
    stet test     # the tests that look at pictures need Chromium, and take a few minutes

## Why rings form

Larvae eat three times as much honey as pollen, so around the nursery it's pollen that gets left. Nurses eat pollen on their breaks, all over the comb, so farther out it's honey that gets left. No bee is told where food belongs.

Besides what they sense nearby, bees know how many young there are, how much food there is, and where the comb is warmest. That's the middle of the young, pulled a little toward the middle of the comb. The queen lays within 15 cells of it, which sets the nursery's size, and foragers gather pollen only while it's short. The young can starve, but the 420 workers and their queen never die, and new bees don't add to their number. The colors of pollen are chosen to be easy to tell apart, and aren't true to life.

## The rules

These are **proved**, in site/src/rules. Other code can change a hive only through the methods there.

- A cell holds one kind of content, and at most four portions of food. Unloading never buries the young.
- For honey and for pollen, what's been brought in equals what's stored, carried and eaten. Food that a comb starts with counts as brought in.
- Turning a piece or swapping two cells only rearranges the cells, and leaves the bees' loads and the totals as they were. A turn changes nothing outside the piece.
- A bee who fetches food chooses the nearest cell that has it, within the six steps that she can sense, and finds one whenever there is one. She takes from that cell alone, once she's beside it and has no load. Nothing else takes food out of a cell.
- An egg goes only in an empty cell that's within two steps of other young, unless there are no young at all.

These are **only tested**:

- Rings form on a bare comb, and mend after a turn or a jumble. The colony recovers from a famine, and from a comb that's choked with honey. These are tendencies, and are tried with one to three seeds.
- The bees use those rules sensibly: a nurse fetches what a larva wants, a meal is one portion, and foragers bring what's in bloom.
- A turn is a true rotation, by as much as the viewer asked for, and bees ride along on it.
- The brush, the camera, the notebook's figures and the picture. The page's tests run the shaders, and look at pixels for each kind of cell, bee and flower.

It has only been run on Chromium's software GPU, so its frame rate on a real one is unknown.

## The code

In site/src, rules/ has the grid, the cells and the hive, and bees/ has a file for each habit. world.stet joins them to the meadow, the camera and the knife's cut, and hand.stet is the pointer. picture/ has the shaders, and page/ has the controls. The page opens on opening.txt, which is a sketch of a comb that these bees sorted.

The page uses Stet's look, icons, dialog and tooltips, extra/gestures, and the zoom rules and buttons of extra/zoomable. It leaves out the `Zoomable` view, which takes every drag for itself and enlarges markup, where this canvas has to be drawn again at each scale. It also leaves out shortcuts, since its only keys are those of extra/gestures, and toasts, since its remarks last as long as they're true.
