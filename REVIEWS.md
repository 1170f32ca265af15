# Reviews

## 2027-01-08, at daa7de8

I found two small bugs, both in what the page shows. None of the proved rules broke.

### Bugs

**1. "Show all" can leave most of the beach out of view, and is then disabled.**
- Input: open `/?small` in a window of 800 by 500, and call the tide. In the next ebb, press "Watch one" as soon as a crab is walking (it was crab 98). Press "Show all" while it walks. Wait until it has settled, and press "Stop watching".
- Right answer: the whole beach is in view, or "Show all" can be pressed to bring it back. README.md lets the view go past the beach's edge only "if it has to", for a watched crab's trip, and here no crab is watched.
- What it did: the view stayed centered on the crab's new burrow. About two thirds of the window was empty sand beyond the beach's edge, and the sea and most of the beach were out of sight. "Show all" and "Zoom out" were both disabled. The `0` key, which README.md gives for the same job, brought the beach back.

**2. On the full beach, the flood takes some pellets before the water in the picture reaches them.**
- Input: open `/` in a window of 800 by 500, at 4 frames a second, and pause after two frames. Press "Show all", and click at (708.9, 282.7) to watch crab 1182. Call the tide, and pause 44.25 seconds later, as "Brush away" turns gray.
- Right answer: pellets that lie whole on dry sand can be brushed, and are counted. The ticket says that the button works at any stage of the tide and while paused, and is disabled while the crab has no pellet on the beach. README.md says that the water covers every pellet of a pattern before it's washed, and that a new GPU redraws each pellet.
- What it did: 84 of the crab's 272 pellets lay whole on dry sand, ahead of the surf. The button was disabled, and the top panel no longer counted them. When I then took the GPU away and gave it back, those pellets were gone, while their scrapes and the neighbors' pellets came back.
- How often: this happened to 53 of the 2,023 crabs in that flood, and to 61 in one that wasn't called. Unless the beach is paused, it lasts under a second for each. A flood on the small beach had none.

### For the owner to decide

- **Should a double tap be able to brush a crab?** On a window of 375 by 667, with `/?small` paused, I tapped twice at (240, 524), 120 ms apart. The first tap opened crab 50's card, and the second landed on "Brush away", which took its 139 pellets. That can't be undone, and people do tap twice to zoom.

### What I tried, and found sound

- **Long runs,** checked from outside by the watcher in rules.tests: 12 tides on the full beach, the last six with random frights and brushing, and 25 tides on the small one at 60 and 144 frames a second and hurried. Some called tides left about 700 crabs hungry at once.
- **The drawn water:** up to the fourth high tide on the full beach, no crab was ever out in the surf or in a pool.
- **Brushing on the page:** 44 presses by keyboard over more than two tides, with the GPU lost eight times. "Together" never changed, the crab took no fright, and its meal only fell at high tide. A double click at 861,362 pellets, at the full beach's far edge and on a new GPU, took just that crab's 428 from the counts and the picture.
- **README.md's open question:** I brushed 405 crabs 30 seconds before the tide turned. Each still rolled at least 10 more pellets, and the median was 66, so leaving brushed sand sifted did little harm.
- **Windows and input:** the card at 11 phone sizes, windows from 1 by 1 to 3840 by 2160, a drag that ends on a panel, and 300 random steps. At 568 by 320, the card has to be scrolled to reach its button.

All of this was on a software GPU in Chromium, or with no page. I tried no real GPU or phone.
