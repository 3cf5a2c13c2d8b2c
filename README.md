# Order in the Comb

One huge honeycomb hangs over a meadow. The queen lays near the young, foragers unload wherever there's room, and nurses take food from the nearest cell. No bee has a plan, but the comb sorts itself into a nursery that's edged with pollen and surrounded by honey. It's written in Stet, and drawn by WebGPU.

- **Brush the meadow.** Sunflowers and clover give honey, and poppies and cornflowers give pollen. Each flower's food has its own color, so you can see where it ends up. Mow them, and the bees live on their stores. The notebook counts the nectar plants and the pollen plants. Flowers grow up to about three combs' widths across and two deep, and beyond that there's only grass. Point a flower's tool there, and the page says that nothing grows.
- **Harvest** takes food out of cells. On the comb it empties every honey cell under the brush, even during a pause, into jars of 200 portions. A part-filled jar is kept. It leaves pollen, the young and the bees' loads alone, and takes nothing while a cut piece is out.
- **Give a jar back** pours one full jar into the 50 empty cells that are nearest the middle of the comb, by straight line. It works at once, in any season and during a pause. Hold it down, by mouse, finger, Enter or Space, for about five jars a second. It's disabled while you have no full jar, or a cut piece is out, and a part-filled jar stays with you.
  - Jars don't remember their flowers, so it all goes back as sunflower honey.
  - A jar goes back whole or not at all. If fewer than 50 cells are empty, you keep it, and the page says that there's no room.
- **Turn on Seasons,** and see whether you've left the bees enough. A colony can now die: see [the beekeeper's year](#the-beekeepers-year).
- **Cut out a piece** with the knife, drag it around, and let go. On Fast, a piece of the size that a click cuts mends within half a minute, which is 75 days. A larger one can take up to four minutes, since it carries the nursery away, and that has to creep back.
- **Follow a bee.** Click on one, or on one of the three habits, to see what she senses and where she's going. Point at a cell to learn what's in it, or look at the key, which on a phone is in the notebook.
  - Once the view has glided to her, it keeps her in the window and clear of the panels, wherever she goes and at any pace. Her caption and "Let her go" stay in view. That holds from 568 by 260 on its side, and 320 by 454 upright.
  - If you pan or zoom, the view glides back to her at your zoom, unless you've zoomed all the way out.
- **Read the notebook.** It scores the rings only while at least 100 cells hold each of young, pollen and honey, and otherwise names those that are missing. From then until it has seen all three, at least 90% sorted, it says that they're forming. Its warnings come first. It splits the food that's stored into comb and jars, and shows the comb's honey in whole jars, and the portions of honey that were gathered and eaten on the last full day.
- **Try something drastic:** jumble every cell, send a frost, or begin with an empty comb.
- **Zoom** by wheel, pinch or buttons. Drag the comb or the sky to look around, or with the knife or Harvest in hand, the meadow or the sky. That works at any zoom, and brings flowers out from under the panels.
- **Show all** takes in the whole comb and every plant. So does a change in the window's size, unless you've zoomed in, when the view stays on the same spot. Brushing never changes the zoom, so what you sow past the window's edge comes into view once you pan or zoom out.
- **By keyboard,** Tab to the scene. The arrows move a pointer, faster with Shift, and move the view at its edge. Space clicks, or drags while it's held, and +, - and 0 zoom.
- **A stroke** follows only the finger, pen, mouse or keys that began it, and ends when you let go. The others are ignored until then, except that any two fingers, pens or mice that are pressed together make a pinch. One that's begun with Space also ends when the scene loses the focus, or you leave the tab.

To run it:

    stet run      # serves it at http://127.0.0.1:8080
    stet prove
    stet test     # the tests that look at pictures need Chromium, and take a few minutes
    slow/readable_buttons.py   # checks by screenshots that no button is see-through; the gate doesn't run it
    slow/two_buttons.py        # checks a stroke with two mouse buttons held; nor this one

## Flowers that are too far away

The notebook says that the flowers are too far away, and to sow nearer the comb, while the nectar plants in bloom, or the pollen plants in bloom, are on average more than 100 cells from the comb's middle. The comb is about 80 cells wide. The warning follows the meadow at once, even during a pause, so sowing that food nearer lifts it, as does mowing the farthest. It comes after the other warnings, and before any remark on the rings. A wild meadow never gets it.

The rule is a guide that errs toward warning, and it doesn't look at the comb. It was chosen from 700 random meadows, each run for 500 days with Seasons off. All 124 that it passed ended at least 90% sorted, though two dipped below that on the way. More than half of the others kept their rings in spite of the warning, as they often do when only one food is far, or both are just past the limit.

## The beekeeper's year

Seasons is off when the page opens, and then it's always summer. Turning it on makes today the first day of summer. Each season lasts 90 days, and they repeat.

| Season | In bloom |
|-|-|
| Summer, or Seasons off | Everything |
| Autumn | Clover and cornflowers |
| Winter | Nothing |
| Spring | Clover and poppies |

- **A wild meadow** is laid out to fit the window, but always has 94 clovers and 72 cornflowers. So a colony that's left alone winters about as well in one window as in another.
- **A plant that's out of bloom** stays where it is, and can be seen, sown and mown. Each kind has its own look: a sunflower is a dark seed head, clover is green leaves, a poppy is a gray pod, and a cornflower is a fork of straw. Foragers act as if it weren't there, and one who arrives to find that her flower has faded comes home empty.
- **The colony starves** if a winter's day ends with fewer than 100 cells of honey. Honey in jars doesn't count, and nothing else kills it. The bees then lie still on the comb, and the young and the calendar stop on that day. The tools still work, but no prompt speaks as if the bees were alive. The jars that the page says you took are the full ones that you have now, so Harvest adds to them, and giving one back takes from them.
- **Only New comb revives it.** That also empties the jars, and with Seasons on begins at the first day of summer. Frost, Jumble and the knife leave the jars and the calendar alone.
- **The notebook's remark** is the first of these that applies: the colony has starved; it's winter; it's autumn and the comb holds less than 55 jars of honey, which is light for winter; and then its other remarks, which count only the plants in bloom and suggest only flowers that bloom now. While you have a full jar, the remarks on winter and on a light comb also say that you can give one back.
- **The 55 jars are a guide and no promise,** since it also matters where the honey lies.

## What the owner has settled

- **Every plant in bloom feeds the bees,** whether or not it's in the window, and stays where it is.
- **A glut of nectar may starve the colony of pollen,** and the notebook warns of it. A forager only looks at a few flowers, so 224 poppies keep the pollen ring among 600 clovers, but not among 1,200.
- **Bees may know the hive's warmth and its needs.** That's still "without a plan", since none knows where food belongs. So the largest pieces may mend as slowly as they do.
- **Nothing is saved.** A reload starts again, and Jumble, Frost and New comb don't ask first.
- **Giving jars back doesn't undo a harvest,** since the honey then lies elsewhere. The bees may still starve.
- **A pinch whose first finger slides early begins as a stroke.**
- **While a piece is out, a click or drag anywhere in the scene turns it.**
- **Following a bee chooses Slow,** and letting her go chooses Normal, unless you've paused.
- **The habits' panel keeps its words after the bees starve,** and the page doesn't name the plants that are out of bloom.

## Known limits

- **In a small window, the calendar and the jars cover part of the comb,** with Give a jar back, as at 320 by 454, 412 by 400 or 500 by 500. On a touch screen of 568 by 260, they also touch the top of the toolbar.
- **In a light high-contrast theme,** the labels of the chosen tool and pace can't be read.

## Why rings form

Larvae eat three times as much honey as pollen, so around the nursery it's pollen that gets left. Nurses eat pollen on their breaks, all over the comb, so farther out it's honey that gets left. No bee is told where food belongs.

Besides what they sense nearby, bees know how many young there are, how much food there is, and where the comb is warmest. That's the middle of the young, pulled a little toward the middle of the comb. The queen lays within 15 cells of it, which sets the nursery's size, and foragers gather pollen only while it's short. The young can starve one by one, but the 420 workers and their queen only die all together, in winter, and new bees don't add to their number. The colors of pollen are chosen to be easy to tell apart, and aren't true to life.

## The rules

The proofs cover what happens to the comb, the bees and the meadow once the page asks for a change. Two jobs around that are only tested:

- **Working out what you asked for:** which change a button, the switch, a key or a gesture makes, which cells are under the brush, and how many jars a press or a hold gives back.
- **Showing the result:** what's drawn, the date, the words and figures on screen, and whether a button looks disabled.

New comb throws the old comb away, with its young and its food, and starts a new ledger. Apart from that, these rules are **proved**:

- **Cells.** A cell holds one kind of content, and at most four portions of food. The comb never gets a hole, or a cell outside its outline.
- **The young.** None is lost, except by growing up or by going unfed for seven days, which leaves her cell empty. Unloading never buries one. The queen lays only in an empty cell that she can touch, within two steps of other young unless there are none at all. Once she has chosen such a cell and reached it, she does lay there.
- **The ledger.** For honey and for pollen, what's been brought in equals what's stored in the comb and the jars, carried and eaten, and the notebook is given their true totals. Food that a comb starts with counts as brought in, and the rest is gathered by a forager who's at the flower that she set out for. A meal is one portion of the bee's own load, and a larva only gets the food that she's begging for. A forager eats nothing while she flies home. A nurse who's tending or fetching eats nothing until she's due a break.
- **Fetching.** A bee who fetches food chooses the nearest cell that has it, within six steps of where she stands, and finds one whenever there is one. She takes from that cell alone, once she's beside it and has no load. Nothing else takes food out of a cell, except Harvest. What a nurse sets out to fetch is what a larva beside her is begging for.
- **Harvest.** It empties each honey cell that the page finds under the brush, and no other cell, and all of that honey goes into the jars. It changes no load, and takes nothing while a piece is out. Nothing else adds to the jars, and only giving one back or New comb takes from them. The notebook is given the true number of whole jars, taken and in the comb.
- **Giving a jar back.** A jar goes back just when you have a full one, no piece is out and at least 50 cells are empty. Otherwise nothing changes. Its 200 portions fill empty cells with sunflower honey, four to a cell, and no cell that's left empty is nearer the middle. It changes no other cell, no bee, load or date, and doesn't revive a colony.
- **Seasons.** Each lasts 90 days, in order, from the day that the switch is turned on. Frost and Jumble leave the calendar alone, and New comb starts it again. No food comes from a plant that's out of bloom, so none comes in winter. Neither a tick nor the switch adds, kills or moves a plant.
- **Winter.** The colony starves just when a winter's day ends with fewer than 100 cells of honey. After that a tick changes no bee, cell or date, and it stays starved until New comb.
- **Walking.** Each move that a bee makes by herself on the comb is at most one step, and a count of steps is the shortest walk across the grid.
- **Unloading.** A forager who's unloading puts all that fits in the cell that she's standing on.
- **Rearranging.** A turn or a jumble only rearranges the cells, and leaves the bees' loads and the totals as they were. A piece lies wholly on the comb. Each sixth of a turn rotates its cells by 60 degrees, with the bees who stand on them, and changes no cell outside it.
- **The notebook's score.** It has a percentage just when all three rings are there, and otherwise names exactly those that are missing. It calls the rings sorted only at 90% or more, and broken only below that, and never broken while they're forming. Its remark is about starving, winter or a light comb just when those apply, in that order. It says that the flowers are too far only when its rule finds them so, and then never remarks on the rings. That rule, working out the percentage, putting the other warnings first, and remembering that the rings were forming, are only tested.
- **Strokes.** Moving or lifting a pointer, or pressing an arrow key, changes no plant or cell unless that same device is pressing. Apart from a pinch, no other device's move, press or lift changes a stroke, and its own lift ends it. That a stroke acts along its own path, telling which device an event came from, and ending a stroke when the focus goes, are only tested.
- **The view.** Resizing, zooming, panning and choosing a bee to follow change no plant and no cell. Sowing and mowing change only the meadow, so never the zoom. Telling a pinch or a pan from a stroke is only tested, and a pinch begins as a stroke if one finger slides 10 pixels before the other lands.

The proofs are about one tick or one turn at a time. They don't say that a bee ever sets out or arrives, that the queen ever chooses a cell, how fast a forager flies, or that the code never panics.

These are **checked at run time**, and panic if they fail: that a comb has the right outline when a hive is made from it, and that a piece fits if it has to be moved all the way to the middle. The tests try both of the page's combs, and every size of piece.

These are **only tested**:

- Rings form on a bare comb, and mend after a turn or a jumble. The colony recovers from a famine, and from a comb that's choked with honey. These are tendencies, and are tried with one to three seeds, in a wild meadow.
- The times to mend, which are tried on four sides of the nursery: for a radius of 14 at every angle, and for 18, 22, 25 and 28 at a half turn. Mended means that the notebook then shows at least 90% sorted for 100 days running. Some stray pollen can stay in the honey for longer. After the largest turns, the rings look whole at first, and get worse before they mend.
- Sowing what the notebook asks for is enough to keep the rings for 500 days, which is tried with one seed, from six meadows beside the comb and nine whose patches are near, far or in between. No wild meadow is too far away in any season, which is tried in random windows.
- A colony that's left alone survives three winters in any window up to three times as wide as tall, or as tall as wide. That's tried in eight windows, with one seed. In 33 shapes across that range, it ends its first winter with at least 300 cells of honey. A single run outside the tests tried 1,406 different wild meadows in that range, and none fell below 322 cells in three winters.
- In the wild meadow of a 1280 by 800 window, with one seed: a colony that's left alone survives three winters, and one that's harvested on summer's first day survives the next. A full harvest on autumn's first day starves them, unless clover is sown, or it's all given back on day 200. Ten jars back aren't enough. With no jar given back, a year ends with the same ledger as it did before there was a button.
- The two remarks suggest a jar only while there's a full one, and the prompts change once the bees have starved.
- Foragers act just as they would if the plants that are out of bloom weren't there. The notebook counts the plants in bloom, suggests only those flowers, and gives the last full day's honey.
- The bees use those rules sensibly: a nurse walks to her chosen cell by a shortest way, the queen lays where it's warm, and foragers bring what's in bloom, and pollen only while it's short.
- What the claims take as given: which cells are neighbors, which food each flower gives, and how the young age and what they beg for.
- A piece is cut as large, and turned as far, as the viewer asked.
- Show all, or a new window, takes in every cell and plant, and any plant can then be dragged to the middle and mown. That's tried after random sessions, in windows of up to 4,000 pixels each way.
- A followed bee stays in the window and clear of the panels, which is tried with random windows, paces and flowers. She, her caption and "Let her go" are clear of the page's real panels in fourteen windows, during a pause.
- The calendar, the jars, their button and the tools are clear of the comb, which is tried in ten windows.
- Nothing panics, whatever order the viewer does things in.
- The rest of the brush and the camera, the keys, the captions, the notebook's other figures, and all that's drawn. The page's tests run the shaders, and look at pixels for each kind of cell, bee and flower, in bloom and out of it, and each season.

The key's samples are drawn apart from the cells, in SVG, and have only been compared with them by eye.

It has only been run on Chromium's software GPU, so its frame rate on a real one is unknown.

## The code

In site/src, rules/ has the grid, the cells, the hive and the seasons. bees/ has a file for each habit, and colony.stet there keeps the calendar and the winter rule. world.stet joins them to the meadow, the camera and the knife's cut, hand.stet is the pointer, and clearing.stet finds room among the panels for a followed bee. picture/ has the shaders, and page/ has the controls. The page opens on opening.txt, which is a sketch of a comb that these bees sorted.

The claims in rules/ say what each change to a hive does, and those in bees/ and world.stet say when a bee or the viewer makes it. Those in app.stet list who may call each of a hive's methods, so a new method needs a line there. They also say that:

- only Jumble, Frost and New comb may replace or jumble the comb;
- only those buttons and the brush may sow or kill a plant;
- only the pointer may harvest, and only its own button may give a jar back.

The page uses Stet's look, icons, dialog and tooltips, extra/gestures, and the zoom rules and buttons of extra/zoomable. It leaves out the `Zoomable` view, which takes every drag for itself and enlarges markup, where this canvas has to be drawn again at each scale. It also leaves out shortcuts, since its keys steer a pointer and aren't commands, and toasts, since its remarks last as long as they're true. The one that nothing grows there follows the pointer in that way too, and only stays for three seconds more after a tap. The one that there's no room for a jar shares its place and its three seconds, since a toast would lie over the toolbar, and a held button would send five a second.
