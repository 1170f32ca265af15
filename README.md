# Sand Pellets at Low Tide

Two thousand sand bubbler crabs sift a beach into starbursts of pellets. Each works out from its burrow along one spoke at a time, and bargains for room when a neighbor's claim is in the way. Crabs that are left in peace make broad fans. Those that are often startled, by you or by the gulls, make tight rosettes. Every six minutes the tide comes in at sunset and smooths it all, and at dawn they begin again. Those that went hungry move house first.

- **Move the pointer,** or one finger, to pass your hand's shadow over the crabs. Hold still and they come back out. Move slowly enough and they don't notice. They do notice a pointer or a finger that arrives or leaves.
- **Click or tap a crab** to watch it from close up. From the second tide on, **Watch one** finds you a crab that's moving house, and takes your shadow away so that it isn't startled. The view goes along with a watched crab for the whole of its trip, clear of the panels, and past the beach's edge if it has to. At other times it keeps the burrow clear of them, until you move the view.
- **Brush away,** on a watched crab's card, clears just that crab's pellets, so that you can tell its new work from its old.
- **Scroll or pinch** to zoom, and drag with the mouse or two fingers to move. The arrow keys, `+`, `-` and `0` do the same. Until you move the view, it draws back to follow the tide, unless your system asks for reduced motion. Changing that setting takes effect at once: the view stays where it is, or follows again.
- **Show all** zooms out until the beach just fills the window, so a narrow window shows only part of it.
- **With a keyboard,** Shift and the arrows move your shadow, and Escape stops watching and takes the shadow away. `W`, without Shift, watches the crab nearest to the shadow, if one or its burrow is within 42 cells.
- **Claims** shows each crab's room, its nerves and its lane home. The other buttons pause, hurry, and call the tide early.

It needs a browser that has WebGPU. For a smaller beach, the address must end in `?small`. If the browser takes its GPU away, the beach waits, and carries on when it's back, with each pellet redrawn in the middle of its cell. Reloading the page starts a new beach.

    stet run --watch    # serves it at http://127.0.0.1:8080
    stet prove          # proves the claims
    stet test           # runs the tests, some of them in Chromium

## The rules

The beach is a grid of cells, each about as wide as a pellet. A cell is *fresh* if it hasn't been sifted since the tide last washed it. A crab's *pattern* is its pellets on the beach. A crab that's out holds a *lane*, which is the cells from its burrow to the end of its spoke, or to the site that it's moving to. Each diagonal step cuts the corner of a third cell, and the lane has that one too.

All the proofs, here and in the sections below, have these limits:
- They're about what the program records, such as cells and counts. That the picture and the panels match those is only tested, and so is working out which cell a place is in.
- They say what can't go wrong. That crabs do sift, move and get home is only tested.
- They say nothing of a call that panics.

**A crab never drops a pellet in its own way home.**
- Proved: a crab that's away from its burrow is always on its lane, whatever the tide and the shadows do. The lane runs from the burrow along the spoke, with no gap, and never slips between two pellets that meet at a corner. No crab's pellet ever lies on a lane, and two lanes never share a cell.
- Only tested: of the two cells beside a diagonal step, the lane has the one that the crab passes over.

**A crab starts a spoke only on sand that hasn't been sifted since the last tide.** It may walk over sifted sand to reach its spoke.
- Proved: a spoke is refused unless all of it is fresh, and the sand ahead of a crab stays fresh until it gets there. Sifted sand stays sifted, even if it's brushed, until the tide washes that crab's pattern. Washing makes all of that crab's sand fresh, and leaves other patterns alone. Once all are washed, the beach is level.
- Only tested: each flood washes every pattern, and no cell is sifted twice between two high tides.

**No pellet is washed away before the water in the picture has reached it.** A pattern stays counted, and is there to brush, until all of it is under water, and no wave of that flood uncovers it again.
- Proved: unless it's brushed away, a pellet stays as it is all through low tide, and until the sea, at its lowest between two waves, is a set depth over the height that's recorded for its crab's burrow.
- Only tested: that depth, that lowest point and those heights are right, so that the water in the picture covers every pellet and hollow of a washed pattern.

**Grains in pellets and grains on the beach always make the same total.** This is proved, counting every cell and every pellet, and so is that the page is given those two counts. A sifted cell lacks just the grains of the pellet that came from it, and a brushed one lacks none.

**A bargain is fair.**
- Proved: the shares on the two sides of a border add up to the gap between the burrows, and each is at least 11 cells. The crab that asks gains no more than it asked for, and gets all of that if there's enough for both. If there isn't, it gains until they're equally short, to within a cell, or until the neighbor can spare no more. It takes none that the neighbor is using.
- Only tested: measuring the gap, giving two neighbors the two sides of one border, working out what each wants and uses, and keeping crabs inside their borders. Two may be outside them: a crab that's moving house, and one that's finishing a spoke when a newcomer settles.

**The owner has settled six questions.**
- A crab may walk over sifted sand to reach its spoke, which starts where the sifting does.
- A fan may close. An undisturbed crab keeps working round its burrow, and most end up with broad starbursts.
- A bargain spares only the spoke that the neighbor is using, so pellets that it has already made may end up in another's claim.
- A lane keeps its width of one cell, though a pellet beside it may overhang it in the picture.
- The number of hungry crabs may vary with the frame rate, since the gulls catch fewer crabs in long steps.
- The view follows a watched crab when it moves house, and not along its spokes.

## Moving house

- **Hunger.** A crab's meal is the number of pellets that it rolled in a tide. At high tide, those whose meal is less than half the median become hungry, and no others. Of two middle meals, the median is the lower. Nobody is hungry in the first tide. A crab stays hungry until the next high tide, even if it moves.
- **Looking.** A hungry crab doesn't sleep in. Once the ebb uncovers it, it looks for a site, and sifts nothing until it has moved or given up. It prefers roomy sites, but needn't find the best.
- **A site** is 20 to 80 cells from its burrow, on uncovered sand as high and as clear of pools as first burrows need. It's at least 30 cells from every other crab's burrow, and from any site that another is heading for or digging. The straight walk there meets no water, pellet or lane, and keeps 4 cells from other burrows. It may cross claims, and a bargain doesn't spare it. Sand that the waves still reach counts as water, and so does sand that the flood is near enough to send a crab home from.
- **Moving.** The crab walks there at its usual pace, and digs for three seconds. Until it has finished, the old burrow is its home, and the whole walk is its lane. A shadow or the flood sends it running back, and frees the site. After three failed trips, or 20 seconds of looking in all, it gives up for this tide and sifts at home. Time in hiding or on a trip isn't looking.
- **Settling.** Its old borders go, and new ones start halfway to its new neighbors. A neighbor that's out may finish its spoke. The crab keeps its number, nerves and counts. The tide warns it, and washes its pattern, by where it now lives. It moves once a tide at most.
- **Traces.** The old hole slumps to a dimple, and footprints join it to the new one, until the flood covers them. A failed trip leaves footprints too, but no hole. They and the digging take no grains, and leave the sand fresh.
- **Gulls.** From each high tide, every gull glides to a new circle of the same size. Its center is at least 60 cells from the last, and at most 150 from its first.

**Every crab always has exactly one home, at least 30 cells from every other's, and no pellet ever lies on it.** This is proved, and so is that a site is as far from every other crab's home and site. That the first burrows are far enough apart is checked each time a beach is made.

**A moving crab always has a clear way home.**
- Proved: its walk is a lane like any other, from its old burrow to its site, and the crab stays on it until it has settled or is home again.
- Only tested: the walk is dry, and the flood warns the crab in time.

**Moving breaks none of the old rules, and every flood still smooths everything.**
- Proved: all that's proved under "The rules" holds for crabs that move, and setting out and settling leave the sand just as it was.
- Only tested: each flood takes every pellet, footprint and dimple, and the tide goes by the new burrow's height.

**Only a hungry crab moves, and once a tide at most.**
- Proved: when meals are compared, just those crabs become hungry whose meal is under half the median. Only they move, and once at most until meals are next compared. A crab works no spoke while it's trying to move.
- Only tested: counting a meal, comparing meals at high tide, and when a hungry crab starts trying and gives up. So are finding a site, the rest of what makes one, the new borders and the gulls' circles.

## Brushing

- **The button** crumbles every pellet that the watched crab has on the beach, even those in another's claim. Their grains go back into the scrapes that they came from. Those pellets and scrapes leave the picture at once, and the counts change to match.
- **When.** It works at any stage of the tide, and while the beach is paused. The button is disabled while the crab has no pellet on the beach.
- **Brushed sand is level, but it has still been sifted.** No crab sifts it again until the tide has washed it. The cells that the pellets lay on are clear at once.
- **Nothing else changes.** Nobody is startled, and a crab that's out carries on with its spoke. Burrows, borders, footprints and dimples stay, and so does the card.
- **"Pellets this tide"** is the crab's meal so far. Neither brushing nor the flood lowers it, and it goes back to 0 at high tide.

**Brushing loses no grain and makes none.** This is proved. So is that all of the crab's pellets go, that the beach gains just their grains, and that the cells they came from are level again.

**Brushing one crab's pellets never moves or removes another's, on the beach or in the picture.**
- Proved: every other crab's pellets stay just as they were on the beach.
- Only tested: the picture loses the brushed pellets and scrapes and keeps the neighbors', and a new GPU brings none back.

**Brushing never changes a crab's meal.**
- Proved: it changes nothing about any crab, lane, burrow, border or trail.
- Only tested: the button brushes the watched crab, and is disabled when that crab has no pellet.

## The pointer and the view

**A pointer that's held still never frightens a crab,** however the view moves or zooms. Nor does it when it's clicked, when a panel opens under it, or when Escape takes its shadow away.
- Proved: once crabs have stopped noticing the hand, they don't start again until it's told that the pointer has moved.
- Only tested: the page tells it so only when the viewer moves the pointer, and crabs stop noticing a hand that has come to rest.

**A double tap that chooses a crab does nothing more.** A tap or click that begins within half a second and 30 pixels of one that chose a crab presses no button and chooses no crab. "Watch one" chooses a crab too. The keys are never held up, and a finger's second tap still casts its shadow. Until the next frame, the buttons treat any tap on the sand as one that chose a crab. All of this is only tested.

**The view is past the beach's edge only while a crab is watched,** and comes back by itself when you stop watching. While it's there and that crab isn't on a trip, "Show all" and "Zoom out" are enabled, and "Show all" does what `0` does.
- Proved: while no crab is watched, the view has no allowance to go past the edge.
- Only tested: it then stays on the beach, and the buttons bring it back.

Everything else is at most tested too: rosettes and fans, shadows, the tide's timing, the controls and the picture. The picture is tested on a software GPU, so its speed on a real one hasn't been measured. The shaders' clock starts over each hour, when the ripples and minnows jump once.

## The code

It's all in site/src.

| Part | Files |
|-|-|
| The proved rules, in whole numbers | sand, beach, border, homes, hunger |
| What lives and moves, with the claims that tie crabs and tides to those rules | colony (start here), crab, furrows, spoke, site, territory, tide, shore, gulls, hand |
| The picture | world (start here), scene, daylight, ground, traces, trails, water, pool_life, burrows, figures, claims, shadow, shapes |
| The page | app, controls, taps, viewpoint, panels, report |

rules.tests watches SPEC.md's three rules and those of moving from outside: through three tides with random frights, uneven frames and called tides, through three in which two crabs in five are kept from eating, through two with random brushing, and through two on the full beach. patterns.tests measures the shapes of fans and rosettes, and follows the full beach for five tides. app.tests runs a twin of the page's colony, and looks in the picture for each thing where the twin says it should be. brushing.tests does the same for the Brush away button. stillness.tests moves the view in every way under a resting pointer, and compares the beach with a twin that has no viewer. surf.tests checks each washed pattern against the water that's drawn. double_tap.tests and view.tests try the taps and the view on the page.

The page uses Stet's look, icons, tooltips, shortcuts and gestures, and extra/zoomable's rules and buttons. It leaves the `Zoomable` view, which would stretch the canvas's pixels where the shaders can draw finer ones.
