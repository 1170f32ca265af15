# Reviews

## 2027-01-08, at daa7de8

I found two small bugs, both in what the page shows. None of the proved rules broke.

### Bugs

**1. "Show all" can leave most of the beach out of view, and is then disabled.**
- Input: open `/?small` in a window of 800 by 500, and call the tide. In the next ebb, press "Watch one" as soon as a crab is walking (it was crab 98). Press "Show all" while it walks. Wait until it has settled, and press "Stop watching".
- Right answer: the whole beach is in view, or "Show all" can be pressed to bring it back. README.md lets the view go past the beach's edge only "if it has to", for a watched crab's trip, and here no crab is watched.
- What it did: the view stayed centered on the crab's new burrow. About two thirds of the window was empty sand beyond the beach's edge, and the sea and most of the beach were out of sight. "Show all" and "Zoom out" were both disabled. The `0` key, which README.md gives for the same job, brought the beach back.

**2. On the full beach, the flood takes some pellets before the water in the picture reaches them.**
- Input: open `/` in a window of 800 by 500, at 4 frames a second, and pause after two frames. Press "Show all", and click at (708.9, 282.7) to watch crab 1182. Call the tide, and pause 44.25 seconds later, as "Brush away" turns gray.
- Right answer: pellets that lie whole on dry sand can be brushed, and are counted. The ticket says that the button works at any stage of the tide and while paused, and is disabled while the crab has no pellet on the beach. README.md says that the water covers every pellet of a pattern before it's washed, and that a new GPU redraws each pellet.
- What it did: 84 of the crab's 272 pellets lay whole on dry sand, ahead of the surf. The button was disabled, and the top panel no longer counted them. When I then took the GPU away and gave it back, those pellets were gone, while their scrapes and the neighbors' pellets came back.
- How often: this happened to 53 of the 2,023 crabs in that flood, and to 61 in one that wasn't called. Unless the beach is paused, it lasts under a second for each. A flood on the small beach had none.

### For the owner to decide

- **Should a double tap be able to brush a crab?** On a window of 375 by 667, with `/?small` paused, I tapped twice at (240, 524), 120 ms apart. The first tap opened crab 50's card, and the second landed on "Brush away", which took its 139 pellets. That can't be undone, and people do tap twice to zoom.

### What I tried, and found sound

- **Long runs,** checked from outside by the watcher in rules.tests: 12 tides on the full beach, the last six with random frights and brushing, and 25 tides on the small one at 60 and 144 frames a second and hurried. Some called tides left about 700 crabs hungry at once.
- **The drawn water:** up to the fourth high tide on the full beach, no crab was ever out in the surf or in a pool.
- **Brushing on the page:** 44 presses by keyboard over more than two tides, with the GPU lost eight times. "Together" never changed, the crab took no fright, and its meal only fell at high tide. A double click at 861,362 pellets, at the full beach's far edge and on a new GPU, took just that crab's 428 from the counts and the picture.
- **README.md's open question:** I brushed 405 crabs 30 seconds before the tide turned. Each still rolled at least 10 more pellets, and the median was 66, so leaving brushed sand sifted did little harm.
- **Windows and input:** the card at 11 phone sizes, windows from 1 by 1 to 3840 by 2160, a drag that ends on a panel, and 300 random steps. At 568 by 320, the card has to be scrolled to reach its button.

All of this was on a software GPU in Chromium, or with no page. I tried no real GPU or phone.

## 2027-01-08, a second review, at cce3397

I looked where the first review didn't, and found two more small bugs, both about the view that follows the tide. No pellet or grain was lost. The code hasn't changed since the first review, so its two bugs are still open.

### Bugs

**1. A pointer that's held still frightens crabs whenever the view follows the tide.**
- Input: open `/` in a window of 1280 by 720, at 4 frames a second. After a second, put the pointer at (900, 550), and touch nothing for 263 seconds, until the next low tide has begun. Pause with the keyboard, press `-` twice, and click at (883, 565) to watch crab 1558.
- Right answer: "Frights" is 0. The pointer never moved, and no gull passed over this crab. README.md says "Hold still and they come back out. Move slowly enough and they don't notice." It is 0 with no pointer on the beach, and with the same pointer under reduced motion.
- What it did: "Frights" was 2, the mood was "Nervous", and the crab had rolled 8 pellets, against 23 with no pointer. "Claims" showed a pink streak of frightened crabs across the beach.
- How often: it takes only a mouse left over the page, with the view not yet moved. I ran the page's own hand, view and colony without the page, through one called tide at 60 frames a second. That pointer frightened 211 crabs, and broke off 14 trips to a new home. At three other places it frightened 51, 63 and 246. With the view kept still, it frightened none.

**2. Asking for reduced motion does nothing until the page is reloaded.**
- Input: open `/?small` in a window of 800 by 500. Then turn on the system's setting for reduced motion, call the tide, and wait 45 seconds.
- Right answer: the view stays where it is, as it does if the setting was on from the start. README.md says that it draws back "unless your system asks for reduced motion".
- What it did: the view drew all the way back. Turning the setting off during a visit is ignored too. A reload takes the setting up, but starts a new beach.

### For the owner to decide

- **Should choosing a crab frighten it?** On `/?small` at 800 by 500 and 20 frames a second, I rested the pointer at (450, 300) for 12 seconds, and crab 72 sifted on, "Bold" and with no frights. A click or `W`, with the pointer still, sent it home "Wary". So creeping up on a crab doesn't let you watch it undisturbed.
- **Should a double click watch the crab that was clicked?** On the same page, paused, a double click at (150, 350) opened crab 10's card and then crab 24's, since the view moves between the clicks.
- **Should "Show all" show all of the beach?** It only zooms out until the beach fills the window, and is then disabled. At 375 by 667, that's about a third of the beach's width. A test asks for a filled window, but README.md doesn't mention it.
- **Should `W` always find a crab?** README.md says that it watches the nearest. It does nothing if the shadow is over the middle of a pool, or if Shift is still down from moving the shadow.
- **Should `?small` work beside other parts of an address?** `/?small#top`, `/?small=` and `/?small&fbclid=abc` each open the full beach.

### What I tried, and found sound

- **Very long visits,** with no page: 40 tides on the full beach and 240 on the small one, which is a whole day. No crab was ever out in the drawn surf or a pool, no pellet lay in either when the tide turned, and each flood took every pellet. I then ran as many tides under the watcher in rules.tests. Two harmless things turned up:
  - The watcher failed once, in the 35 million pellets of the full beach. Crab 1571 stood for one step exactly on a corner of the grid, at (2242, 810), which counts as in a cell that had a pellet. The sand was bare 0.002 cells before and after it.
  - In seven trips, a walker came within 4 cells of another's burrow, and once within 1.9. In that case, the only one that I followed, the other crab had settled there after the walker set out.
- **Interruptions:** losing the GPU in the first frames, and hiding the tab for two hours in a flood. The beach carried on from where it was.
- **Memory:** the small beach's page held 13 MB at the start, and still did after seven hurried tides.
- **Input and looks:** a pinch from one point, three fingers, dark mode at twice the pixels, and ten phone windows, most as short as a browser's bars leave them. At 320 by 454 the card covers "Watch one". With a tooltip showing on a focused button, it takes a second Escape to close the card.

All of this was on a software GPU in Chromium, or with no page. I tried no real GPU or phone.
