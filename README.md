# Order in the Comb

One huge honeycomb hangs over a meadow. No bee has a plan, but the comb sorts itself into a nursery that's edged with pollen and surrounded by honey. This page lets a beginning beekeeper watch that happen, upset it, and see it mend. It's written in Stet, and drawn by WebGPU.

## Why the rings form

The bees have three habits. The queen lays near the young that are already there. Foragers unload wherever there's room. Nurses take food from the nearest cell that has it.

Larvae eat three times as much honey as pollen, so around the nursery it's pollen that gets left. Nurses eat pollen on their breaks, all over the comb, so farther out it's honey that gets left. No bee is told where food belongs.

## Running it

Run `stet run`, and open http://127.0.0.1:8080 in a browser that has WebGPU. For a first visit:

1. Choose **Knife**, and press **Cut for me**. A round piece lifts out, across all three rings.
2. Press **Turn it around**. The piece settles back with its honey toward the nursery. The notebook's score falls to about 80%, and it says that the rings are broken. In a small window, press **Notebook** to see that.
3. Choose **Fast**. Within half a minute the rings have mended, and the score is at least 90% again.

These commands check the program:

    stet prove
    stet test                  # needs Chromium, and takes about half an hour
    slow/readable_buttons.py   # checks that no button is see-through
    slow/two_buttons.py        # checks a stroke with two mouse buttons held

`stet test` doesn't run the two scripts.

## The rules

### The comb and the bees

A cell holds one of the young, or up to four portions of one food. Each flower's food has its own color, which is chosen to be easy to tell apart and isn't true to life. Point at a cell to learn what's in it, or look at the key, which on a phone is in the notebook.

Besides what they sense nearby, bees know how many young there are, how much food there is, and where the comb is warmest. That's the middle of the young, pulled a little toward the middle of the comb. The queen lays within 15 cells of it, which sets the nursery's size. Foragers gather pollen only while it's short.

The young can starve one by one. The 420 workers and their queen only die all together, in winter, and new bees don't add to their number.

### The meadow

Brush the meadow to sow or mow it. Sunflowers and clover give honey, and poppies and cornflowers give pollen. Every plant in bloom feeds the bees, whether or not it's in the window, and stays where it is. With none, the bees live on their stores.

A forager only looks at a few flowers, so a glut of nectar can starve the colony of pollen.

A wild meadow is laid out to fit the window, but always has 94 clovers and 72 cornflowers, so a colony winters about as well in any window.

Flowers grow up to about three combs' widths across and two deep. Point a flower's tool beyond that, and the page says that nothing grows there. After a tap, it says so for three seconds, or until you choose a tool or tap where things grow.

### The knife

Click or drag on the comb to cut out a piece. While it's out, a drag anywhere in the scene turns it, and a click turns it halfway around. It goes back when you let go, or when you choose a tool.

On Fast, a piece of the size that a click cuts mends within half a minute, which is 75 days. A larger one can take four minutes, since it carries the nursery away, and that has to creep back.

### Harvest and the jars

**Harvest** empties every honey cell under the brush into jars of 200 portions, and a part-filled jar is kept. It leaves pollen, the young and the bees' loads alone.

**Give a jar back** pours one full jar into the 50 empty cells that are nearest the middle of the comb, by straight line. It all goes back as sunflower honey. If fewer than 50 cells are empty, you keep the jar, and the page says that there's no room. Hold the button down, by mouse, finger, Enter or Space, for about five jars a second. It's disabled while you have no full jar.

Both work at once, in any season and during a pause, but not while a cut piece is out. Giving jars back doesn't undo a harvest, since the honey then lies elsewhere, and the bees may still starve.

### The seasons

Seasons is off when the page opens, and then it's always summer. Turning it on makes today the first day of summer. Each season lasts 90 days, and they repeat.

| Season | In bloom |
|-|-|
| Summer | Everything |
| Autumn | Clover and cornflowers |
| Winter | Nothing |
| Spring | Clover and poppies |

A plant that's out of bloom can still be seen, sown and mown, though the page doesn't name it. A sunflower is then a dark seed head, clover is green leaves, a poppy is a gray pod, and a cornflower is a fork of straw. Foragers act as if it weren't there, and one who finds that her flower has faded comes home empty.

The colony starves if a winter's day ends with fewer than 100 cells of honey. Honey in jars doesn't count, and nothing else kills it. The bees then lie still, and the young and the calendar stop. The page says how many jars you took, which is the full ones that you have now. The tools still work. No prompt speaks as if the bees were alive, though the panel of habits keeps its words.

### Jumble, Frost and New comb

**Jumble** shuffles every cell, and **Frost** kills every plant. Like the knife, they leave the jars and the calendar alone. **New comb** starts again with an empty comb, empty jars and a wild meadow, and with Seasons on, from the first day of summer. Only that revives a starved colony.

None of them asks first. Nothing is saved, so a reload starts again.

### The notebook

The notebook counts the cells and the plants, and keeps a ledger of the food. It shows the comb's honey in whole jars, and the honey that was gathered and eaten on the last full day.

It scores the rings only while at least 100 cells hold each of young, pollen and honey, and otherwise names those that are missing. Its remark is the first of these that applies:

1. The colony has starved.
2. It's winter.
3. It's autumn, and the comb holds less than 55 jars of honey, which is light for winter. That's a guide and no promise, since it also matters where the honey lies.
4. Nectar or pollen is scarce. Each needs 110 plants in bloom. Nectar needs one more for every 20 pollen plants, and pollen one more for every 6 nectar plants. The notebook suggests only flowers that bloom now.
5. Food is so short that the queen isn't laying.
6. The flowers are too far away, because either food's plants in bloom are on average more than 100 cells from the comb's middle. The comb is about 80 cells wide. This follows the meadow at once, and errs toward warning, so the rings may last in spite of it.
7. The rings are sorted, from 90% up, or else broken. But once one has been missing, they're forming until they're sorted.

While you have a full jar, the second and third also say that you can give one back.

### Following a bee

Press one of the three habits, or click on a bee with a flower or Mow in hand, to see what she senses and where she's going. That chooses Slow, unless you've paused. "Let her go" or choosing a tool ends it, and chooses Normal, again unless you've paused.

Once the view has glided to her, it keeps her in the window and clear of the panels, at any pace. Her caption and its button stay in view. That holds in windows from 568 by 260, or 320 by 454 upright. If you pan or zoom, the view glides back to her at your zoom, unless you've zoomed all the way out.

### The view

Zoom by wheel, pinch or buttons. Drag the comb or the sky to look around, or with the knife or Harvest in hand, the meadow or the sky. That works at any zoom, and brings flowers out from under the panels.

**Show all** takes in the whole comb and every plant. So does a change in the window's size, unless you've zoomed in, when the view stays on the same spot. Brushing never changes the zoom, so what you sow past the window's edge shows once you pan or zoom out.

### Strokes and keys

A stroke follows only the finger, pen, mouse or keys that began it, and ends when you let go. The others are ignored until then, except that any two fingers, pens or mice that are pressed together make a pinch. A pinch begins as a stroke if its first finger slides 10 pixels before the other lands.

To use the keyboard, Tab to the scene. The arrows move a pointer, faster with Shift, and move the view at its edge. Space clicks, or drags while it's held, and +, - and 0 zoom. A stroke by Space also ends when the scene loses the focus, or you leave the tab.

## What's proved

The proofs cover what happens to the comb, the bees and the meadow once the page asks for a change. They're about one tick or one turn at a time. They don't say that a bee ever sets out or arrives, that the queen ever chooses a cell, how fast a forager flies, or that the code never panics. New comb throws the old comb away, and starts a new ledger. Apart from that:

- **Cells.** A cell holds one kind of content, and at most four portions. The comb never gets a hole, or a cell outside its outline.
- **The ledger.** For each food, what's been brought in equals what's stored in the comb and the jars, carried and eaten, and the notebook is given the true totals. A comb's first food counts as brought in, and the rest is gathered by a forager who's at the flower that she set out for.
- **The young.** None is lost, except by growing up or by going unfed for seven days, which leaves her cell empty. The queen lays only in an empty cell that she can touch, within two steps of other young unless there are none. Once she has chosen such a cell and reached it, she does lay there.
- **Walking and unloading.** A bee walks one step at a time, and a count of steps is the shortest walk. A forager who's unloading puts all that fits in the cell that she's standing on.
- **Fetching.** A bee chooses the nearest cell with her food within six steps, and finds one whenever there is one. She takes from that cell alone, once she's beside it and has no load. Only that and Harvest take food out of a cell. A nurse sets out to fetch what a larva beside her is begging for.
- **Eating.** A meal is one portion of the bee's own load, and a larva only gets what she's begging for. A forager eats nothing while she flies home, and a nurse who's tending or fetching eats nothing until she's due a break.
- **Turning and jumbling.** These only rearrange the cells. A piece lies wholly on the comb. Each sixth of a turn rotates its cells by 60 degrees, with the bees who stand on them, and changes no cell outside it.
- **The jars.** Harvest moves all the honey of the cells that it's given into the jars, and changes no other cell or load. It takes nothing while a piece is out. A jar goes back just when the rules above allow, into the cells that they name, and changes no other cell, bee or date. Nothing else changes the jars, and the notebook is given the true number of them.
- **Seasons and winter.** The seasons come in order, for 90 days each, and only the switch and New comb set the calendar. No food comes from a plant that's out of bloom. Neither a tick nor the switch adds, kills or moves a plant. The colony starves just when the rule above says, and then a tick changes no bee, cell or date until New comb.
- **The notebook.** It has a score just when all three rings are there, and otherwise names exactly those that are missing. It calls them sorted only from 90%, and broken only below that and when they aren't forming. It makes its first three remarks just when they apply, in that order. It says that the flowers are too far only when its rule finds them so, and never remarks on the rings while they are.
- **Strokes.** Moving or lifting a pointer, or pressing an arrow key, changes no plant or cell unless that device is pressing. Apart from a pinch, no other device's move, press or lift changes a stroke, and its own lift ends it.
- **The view.** Resizing, zooming, panning and choosing a bee to follow change no plant or cell. Sowing and mowing change only the meadow.

Two things are checked at run time, and panic if they fail. A comb must have the right outline when a hive is made from it, and a piece that's moved all the way to the middle must fit there. The tests try both of the page's combs, and every size of piece.

## What's only tested

- **Working out what you asked for** is only tested. That's which change a button, key or gesture makes, which device it came from, where a stroke acts, how large a piece is cut and how far it's turned, and how many jars a hold gives back. So is ending a stroke when the focus goes.
- **Showing the result** is only tested. That's the words, the figures, the buttons and all that's drawn. The tests run the shaders, and look at pixels for each kind of cell, bee, flower and season. The key's samples are drawn apart from the cells, and have only been compared with them by eye.
- **What the claims take as given** is only tested. That's which cells are neighbors, which food each flower gives, and how the young age and what they beg for.
- **The bees use their rules sensibly.** A nurse walks by a shortest way, the queen lays where it's warm, and foragers bring pollen only while it's short and ignore what's out of bloom.
- **Rings form and mend,** and the colony recovers from a famine or from a comb that's choked with honey. These are tendencies, tried with one to three seeds in a wild meadow.
- **The times to mend** are tried on four sides of the nursery, for a click's piece at every angle, and for four larger sizes at a half turn. Mended means at least 90% sorted for 100 days running. Stray pollen can stay longer, and after the largest turns the rings get worse before they mend.
- **The notebook's score and its other remarks** are only tested, as is remembering that the rings were forming. Sowing what it asks for keeps the rings for 500 days, which is tried with one seed in fifteen meadows. No wild meadow is too far away, which is tried in random windows.
- **A colony that's left alone survives three winters,** in a window up to three times as wide as tall, or as tall as wide. That's tried with one seed in eight windows, and for one winter in 33 shapes. What a harvest costs the bees, and what giving jars back saves, is tried with one seed at 1280 by 800.
- **The view** takes in everything on Show all, and any plant can then be reached. That's tried after random sessions, in windows of up to 4,000 pixels each way.
- **A followed bee stays in sight,** which is tried with random windows, paces and flowers. The page's real panels are tried in fourteen windows, during a pause.
- **The calendar, the jars and the tools are clear of the comb** in the ten windows that are tried.
- **Nothing panics** in random sessions of up to 40 steps.

## Known limits

- In a small window, the calendar and the jars cover part of the comb, as at 320 by 454, 412 by 400 or 500 by 500. On a touch screen of 568 by 260, they also touch the top of the toolbar.
- In a light high-contrast theme, the labels of the chosen tool and pace can't be read.
- The page has only been run on Chromium's software GPU, so its frame rate on a real one is unknown.

## The code

It's all in site/src.

| Where | What it has |
|-|-|
| rules/ | The grid, the cells, the hive and the seasons. Their claims say what each change to a hive does. |
| bees/ | A file for each habit, castes.stet for which bee is which, and colony.stet for the calendar and the winter rule. Their claims say when a bee makes a change. |
| world.stet | The colony, joined to the meadow, the knife's cut and the camera. It opens on opening.txt, a comb that these bees sorted. |
| hand.stet | What a stroke does, and how it ends. |
| camera.stet | Zooming, showing all and following. gaze.stet keeps where it looks. |
| report.stet | The notebook's figures and remarks. |
| picture/ | The shaders. |
| page/ | session.stet has the page's one world, and pointer.stet and keys.stet act on it. Each panel has a view, with its style sheet beside it. |
| app.stet | The page, and claims that list who may make each change. A new method of the hive needs a line there. |
| page_tests/ | The tests that open the page, by subject. The others are beside their modules, and share fixtures.tests. |

The page uses Stet's look, icons, dialog and tooltips, extra/gestures, and the zoom rules and buttons of extra/zoomable. It leaves out the `Zoomable` view, which takes every drag for itself and enlarges markup, where this canvas has to be drawn again at each scale. It leaves out shortcuts, since its keys steer a pointer and aren't commands. It leaves out toasts, since one would lie over the toolbar, and a held button would send five a second.
