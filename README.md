# Sand Pellets at Low Tide

This is a beach to watch in your browser, where two thousand sand bubbler crabs sift the sand into starbursts of pellets. Each crab works out from its burrow along one spoke at a time, and bargains for room when a neighbor's claim is in the way. Crabs that are left in peace make broad fans. Those that are often startled, by you or by the gulls, make tight rosettes. Every six minutes the tide comes in at sunset and smooths it all, and at dawn they begin again.

## Running it

You need Stet, node 22.15 or later, and a browser that has WebGPU. Run this in the project's folder:

    stet run

Then open http://127.0.0.1:8080/?small. You'll see surf along the top of the window, and small blue crabs at work on the sand below it. The top panel starts at "The tide turns in 2:13.", with about 25,000 pellets in 138 patterns. Try these first:

1. Sweep the pointer over some crabs. They run home from the shadow of your hand.
2. Click a crab. The view comes close, and a card tells you what that crab is doing.
3. Press "Call the tide" and then "Hurry". In about twenty seconds the flood smooths the beach, and the crabs start again.

That's the small beach, which is easier on a slow machine. Any address that doesn't end in `?small`, such as http://127.0.0.1:8080, opens the full one. Reloading the page starts a new beach. If the browser takes its GPU away, the beach waits, and carries on when it's back, with each pellet redrawn in the middle of its cell.

## What's proved, and what's only tested

The rules that matter most are in bold below, and each says how much of it is proved. They include the three in SPEC.md, about a crab's way home, fresh sand and the total of grains. Whatever isn't called proved is at most tested. That goes for rosettes and fans, shadows, the tide's timing, the controls and the picture.

All the proofs have these limits:
- They're about what the program records, such as cells and counts. That the picture and the panels match those is only tested, and so is working out which cell a place is in.
- They say what can't go wrong. That crabs do sift, move and get home is only tested.
- They say nothing of a call that panics.

The picture is tested on a software GPU, so its speed on a real one hasn't been measured.

## The rules of the beach

The beach is a grid of cells, each about as wide as a pellet. A cell is *fresh* if it hasn't been sifted since the tide last washed it. A crab's *pattern* is its pellets on the beach, and its *meal* is the number of pellets that it has rolled in a tide. The rules and their proofs hold for every crab, whether or not it moves house.

### Sifting

A crab that's out holds a *lane*, which is the cells from its burrow to the end of its spoke. Each diagonal step cuts the corner of a third cell, and the lane has that one too. A lane is one cell wide, though a pellet beside it may overhang it in the picture.

An undisturbed crab keeps working round its burrow, so its fan may close, and most end up as broad starbursts.

**A crab never drops a pellet in its own way home.**
- It's proved that a crab that's away from its burrow is always on its lane, whatever the tide and the shadows do. The lane runs from the burrow along the spoke, with no gap, and never slips between two pellets that meet at a corner. No crab's pellet ever lies on a lane, and two lanes never share a cell.
- It's only tested that, of the two cells beside a diagonal step, the lane has the one that the crab passes over.

**A crab starts a spoke only on sand that hasn't been sifted since the last tide.** It may walk over sifted sand to reach its spoke, which starts where the sifting does.
- It's proved that a spoke is refused unless all of it is fresh, and that the sand ahead of a crab stays fresh until it gets there. Sifted sand stays sifted, even if it's brushed, until the tide washes that crab's pattern.
- It's only tested that no cell is sifted twice between two high tides.

**Grains in pellets and grains on the beach always make the same total.** This is proved, counting every cell and every pellet, and so is that the page is given those two counts. A sifted cell lacks just the grains of the pellet that came from it, unless that has been brushed away.

### Bargaining

**A bargain is fair.** It spares only the spoke that the neighbor is using, so pellets that the neighbor has already made may end up in another's claim.
- It's proved that the shares on the two sides of a border add up to the gap between the burrows, and that each is at least 11 cells. The crab that asks gains no more than it asked for, and gets all of that if there's enough for both. If there isn't, it gains until they're equally short, to within a cell, or until the neighbor can spare no more. It takes none that the neighbor is using.
- Measuring the gap is only tested. So are giving two neighbors the two sides of one border, working out what each wants and uses, and keeping crabs inside their borders. Two may be outside them: a crab that's moving house, and one that's finishing a spoke when a newcomer settles.

### The tide and the gulls

**No pellet is washed away before the water in the picture has reached it.** A pattern stays counted, and is there to brush, until all of it is under water, and no wave of that flood uncovers it again.
- It's proved that a pellet stays as it is all through low tide, unless it's brushed away. It then stays until the sea, at its lowest between two waves, is a set depth over the height that's recorded for its crab's burrow.
- It's only tested that this depth, that lowest point and those heights are right, so that the water in the picture covers every pellet and hollow of a washed pattern.

**Every flood smooths the whole beach.**
- It's proved that washing a pattern makes all of that crab's sand fresh, and leaves other patterns alone. Once all are washed, the beach is level.
- It's only tested that each flood washes every pattern, and takes every footprint and dimple.

From each high tide, every gull glides to a new circle of the same size. Its center is at least 60 cells from the last, and at most 150 from its first.

### Moving house

At high tide, the crabs whose meal is less than half the median become hungry, and no others. Of two middle meals, the median is the lower. Nobody is hungry in the first tide. A crab stays hungry until the next high tide, even if it moves. The number of hungry crabs may vary with the frame rate, since the gulls catch fewer crabs in long steps.

A hungry crab doesn't sleep in. Once the ebb uncovers it, it looks for a site, and sifts nothing until it has moved or given up. It prefers roomy sites, but needn't find the best. After three failed trips, or 20 seconds of looking in all, it gives up for this tide and sifts at home. Time in hiding or on a trip isn't looking.

A *site* is 20 to 80 cells from the crab's burrow, on uncovered sand that's as high and as clear of pools as first burrows need. The straight walk there meets no water, pellet or lane, and keeps 4 cells from other burrows. It may cross claims, and a bargain doesn't spare it. Sand that the waves still reach counts as water, and so does sand that the flood is near enough to send a crab home from.

The crab walks to its site at its usual pace, and digs for three seconds. Until it has finished, the old burrow is its home. A shadow or the flood sends it running back, and frees the site.

When it settles, its old borders go, and new ones start halfway to its new neighbors. It keeps its number, nerves and counts. The tide warns it, and washes its pattern, by where it now lives.

The old hole slumps to a dimple, and footprints join it to the new one, until the flood covers them. A failed trip leaves footprints too, but no hole. They and the digging take no grains, and leave the sand fresh. It's proved that setting out and settling leave the sand just as it was.

**Only a hungry crab moves, and once a tide at most.**
- It's proved that, when meals are compared, just the crabs under half the median become hungry. Only they move, and once at most until meals are next compared. A crab works no spoke while it's trying to move.
- Counting a meal is only tested. So are comparing meals at high tide, and when a hungry crab starts trying and gives up.

**Every crab always has exactly one home, at least 30 cells from every other's, and no pellet ever lies on it.** A site is just as far from every other crab's home, and from any site that another is heading for or digging.
- Both of those are proved. That the first burrows are far enough apart is checked each time a beach is made.
- Finding a site is only tested. So are the rest of what makes one, the new borders, and that the tide goes by the new burrow's height.

**A moving crab always has a clear way home.**
- It's proved that its whole walk is a lane like any other, from its old burrow to its site, and that the crab stays on it until it has settled or is home again.
- It's only tested that the walk is dry, and that the flood warns the crab in time.

## The rules of the page

"Claims" shows each crab's room, its nerves and its lane home. The buttons beside it pause, hurry, and call the tide early. The shaders' clock starts over each hour, when the ripples and minnows jump once.

### Your shadow

Move the pointer, or one finger, to pass your hand's shadow over the crabs. They come back out if you hold still, and don't notice if you move slowly enough. They do notice a pointer or a finger that arrives or leaves. With a keyboard, Shift and the arrows move your shadow, and Escape takes it away.

**A pointer that's held still never frightens a crab,** however the view moves or zooms. Nor does it when it's clicked, when a panel opens under it, or when Escape takes its shadow away.
- It's proved that once crabs have stopped noticing the hand, they don't start again until it's told that the pointer has moved.
- It's only tested that the page tells it so only when the viewer moves the pointer, and that crabs stop noticing a hand that has come to rest.

### Watching a crab

Click or tap a crab to watch it from close up, and to open its card. `W`, without Shift, watches the crab nearest to your shadow, if one or its burrow is within 42 cells. Escape stops watching. From the second tide on, "Watch one" finds you a crab that's moving house, and takes your shadow away so that it isn't startled.

On the card, "Pellets this tide" is the crab's meal so far. The flood doesn't lower it, and it goes back to 0 at high tide.

**A double tap that chooses a crab does nothing more.** A tap or click that begins within half a second and 30 pixels of one that chose a crab presses no button and chooses no crab. "Watch one" chooses a crab too. The keys are never held up, and a finger's second tap still casts its shadow. Until the next frame, the buttons treat any tap on the sand as one that chose a crab. All of this is only tested.

### Brushing

"Brush away", on the card, clears the watched crab's pellets so that you can tell its new work from its old. It crumbles every one that the crab has on the beach, even those in another's claim, and their grains go back into the scrapes that they came from. Those pellets and scrapes leave the picture at once, the cells that the pellets lay on are clear, and the counts change to match.

The button works at any stage of the tide, and while the beach is paused. It's disabled while the crab has no pellet on the beach. That, and that it brushes the watched crab, are only tested.

**Brushing loses no grain and makes none.** This is proved. So is that all of the crab's pellets go, that the beach gains just their grains, and that the cells they came from are level again.

**Brushing one crab's pellets never moves or removes another's, on the beach or in the picture.**
- It's proved that every other crab's pellets stay just as they were on the beach.
- It's only tested that the picture loses the brushed pellets and scrapes and keeps the neighbors', and that a new GPU brings none back.

**Brushing never changes a crab's meal, or anything else about it.** Nobody is startled, a crab that's out carries on with its spoke, and the card stays. It's proved that brushing changes nothing about any crab, lane, burrow, border or trail, which is its footprints and its dimple.

### The view

Scroll or pinch to zoom, and drag with the mouse or two fingers to move. The arrow keys, `+`, `-` and `0` do the same. "Show all" zooms out until the beach just fills the window, so a narrow window shows only part of it.

Until you move the view, it draws back to follow the tide, unless your system asks for reduced motion. Changing that setting takes effect at once, and the view then stays where it is, or follows again.

The view goes along with a watched crab for the whole of a trip to a new home, clear of the panels, and past the beach's edge if it has to. It doesn't follow a crab along its spokes, but keeps the burrow clear of the panels until you move the view.

**The view is past the beach's edge only while a crab is watched,** and comes back by itself when you stop watching. While it's there and that crab isn't on a trip, "Show all" and "Zoom out" are enabled, and "Show all" does what `0` does.
- It's proved that while no crab is watched, the view has no allowance to go past the edge.
- It's only tested that it then stays on the beach, and that the buttons bring it back.

## The code

    stet run --watch    # serves the page, and builds it again when you save
    stet prove          # proves the claims
    stet test           # runs the tests, some of them in Chromium

The tests can take a quarter of an hour, so name a file as you work, as in `stet test site/src/moving.tests`. The code is all in site/src, and each file begins by saying what it's for.

| Part | Files |
|-|-|
| The proved rules, in whole numbers | sand, beach, border, homes, hunger |
| What lives and moves, with the claims that tie crabs and tides to those rules | colony (start here), crab, spoke, site, territory, tide, shore, gulls, hand |
| What a colony keeps only for the picture | imprints, furrows |
| The picture | world (start here), scene, daylight, ground, traces, trails, water, pool_life, burrows, figures, claims, shadow, shapes |
| The page | app (start here), controls, pointer, taps, requests, viewpoint, panels, report |

Most of those have their tests in a .tests file of the same name. These test files cover more than one module:

| File | What it does |
|-|-|
| rules.tests | It watches the rules from outside through whole tides, with random frights, uneven frames, called tides, starved crabs and brushing, and on the full beach. Its watcher must stay independent of the code that it checks. |
| sifting.tests, moving.tests, brushed_sand.tests | They try a colony with no page. |
| patterns.tests | It measures the shapes of fans and rosettes, and follows the full beach for five tides. |
| surf.tests | It checks each washed pattern against the water that's drawn. |
| app.tests, brushing.tests | They look in the picture for each thing, where a twin of the page's colony says that it should be. |
| stillness.tests | It moves the view in every way under a resting pointer, and compares the beach with a twin that has no viewer. |
| double_tap.tests, view.tests | They try the taps and the view on the page. |
| trials.tests, colony.tests | They have the helpers that run a colony, and those that set one up from inside. |
| page.tests, visit.tests | They have the helpers that open the page and read its panels, and those that keep its twin in step. |

The page uses Stet's look, icons, tooltips, shortcuts and gestures, and extra/zoomable's rules and buttons. It leaves the `Zoomable` view, which would stretch the canvas's pixels where the shaders can draw finer ones.
