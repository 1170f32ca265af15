# Sand Pellets at Low Tide

Two thousand sand bubbler crabs sift a beach into starbursts of pellets. Each works out from its burrow along one spoke at a time, and bargains for room when a neighbor's claim is in the way. Crabs that are left in peace make broad fans. Those that are often startled, by you or by the gulls, make tight rosettes. Every six minutes the tide comes in at sunset and smooths it all, and at dawn they begin again.

- **Move the pointer,** or one finger, to pass your hand's shadow over the crabs. Hold still and they come back out. Move slowly enough and they don't notice.
- **Click or tap a crab** to watch it from close up.
- **Scroll or pinch** to zoom, and drag with the mouse or two fingers to move. The arrow keys, `+`, `-` and `0` do the same. If you leave the view alone, it draws back to follow the tide.
- **Claims** shows each crab's room, its nerves and its lane home. The other buttons pause, hurry, and call the tide early.

It needs a browser that has WebGPU. Add `?small` to the address for a smaller beach. If the browser takes its GPU away, the beach starts again.

    stet run --watch    # serves it at http://127.0.0.1:8080
    stet prove          # proves the claims
    stet test           # runs the tests, some of them in Chromium

## The rules

The beach is a grid of cells, each about as wide as a pellet. A crab that's out holds a *lane*, which is the cells from its burrow to the end of its spoke.

**A crab never drops a pellet in its own way home.** It's proved that no pellet, whoever made it, ever lies on a cell of any lane, and that two lanes never share a cell. It's only tested that a lane is an unbroken line from the burrow, and that a crab keeps to its lane and holds it until it's home.

**A crab starts a spoke only on sand that hasn't been sifted since the last tide.** It's proved that a spoke is refused if any pellet now on the beach came from any cell of it, and that the sand ahead of a crab stays that way until it sifts it. A crab may walk over sifted sand to reach its spoke. It's only tested that pellets stay until the tide has covered them, and that the tide leaves every cell fresh and level.

**Grains in pellets and grains on the beach always make the same total.** This is proved, of the sum over every cell and every pellet, and so is that the two running counts equal those sums. That the page shows those counts is only tested.

**A bargain is fair.** It's proved that two neighbors' shares add up to the distance between their burrows, and that each keeps at least 11 cells. The asker gains no more than it asked for, gets all of that if there's enough for both, and takes none that the neighbor is said to be using. Working out what each wants and uses, and keeping crabs inside their borders, are only tested.

Everything else is at most tested: rosettes and fans, shadows, the tide's timing, the controls and the picture. The picture is tested on a software GPU, so its speed on a real one hasn't been measured.

## The code

It's all in site/src.

| Part | Files |
|-|-|
| The proved rules, in whole numbers | sand, beach, border |
| What lives and moves | colony (start here), crab, spoke, territory, tide, shore, gulls, hand |
| The picture | world (start here), scene, daylight, ground, traces, water, pool_life, burrows, figures, claims, shadow, shapes |
| The page | app, controls, viewpoint, panels, report |

app.tests runs a twin of the page's colony, and looks in the picture for each thing where the twin says it should be.

The page uses Stet's look, icons, tooltips and gestures, and extra/zoomable's rules and buttons. It leaves the `Zoomable` view, which would stretch the canvas's pixels where the shaders can draw finer ones. It also leaves widgets/shortcuts, since the only key besides those of extra/gestures is Escape, which stops watching a crab.
