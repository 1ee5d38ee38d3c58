# The Slope Remembers Winter

Six weeks of made-up weather pile snow on a mountain while you watch. Clear nights leave frost, storms bury it, and wind moves snow from the ridges into the gullies. Then you lead a yeti across, to fetch three stranded cubs and bring them home to a cave. One wrong step sends a crack through the buried frost, and the slab above it carries the yeti down into a fan of debris. The weather goes on, a day to the minute, and slopes also slide by themselves.

| To | Do this |
|-|-|
| Lead the yeti | Tap the snow, or hold the arrow keys |
| See the layers underfoot, what a stomp would do, and the marks around | Dig (D) |
| Set off a slope on purpose | Stomp (S) beside it, or Throw (T) one of the day's three snowballs |
| See the marks everywhere | Peek (P) |
| Skip to the next sunrise, or the next mountain | Rest (R), New winter (N) |
| Look closer | Scroll or pinch, and drag |

Red stripes mark frost that's too weak for a footstep, and amber dots mark frost that's too weak for a stomp. A mark speaks only for its own cell. Unmarked snow can break too, since a stomp cracks the weakest snow nearby and cracks spread, and a slide can run over it.

    stet run      # serves it at http://127.0.0.1:8080, for a browser that has WebGPU
    stet prove
    stet test

An address such as `/?winter=7` always gives the same mountain and weather.

## The rules

**Every unit of snow that leaves the slope arrives somewhere below.**
- Proved: all the snow that has fallen is lying somewhere, sliding or on the wind. Sliding snow can only be put down on ground that's lower than the cell it left.
- Only tested: that every slide ends, that the wind drops all it lifts, that debris spreads into a fan, and the heights that the rule is given. Wind isn't held to going down. Powder clouds, snowballs and the holes of pits are for show, and move no snow.

**A crack spreads only through connected weak snow loaded past its strength.**
- Proved: each broken cell bears more than its strength, and each but the first shares a side with one that broke earlier. All of them had frost from the same night when the crack began. A failed cell throws no more than it bore, and only onto its neighbors, and each neighbor that's then past its strength does break.
- Only tested: the formulas for load and strength, that a failed cell's whole load is shared out, and the release of the slab once the crack stops. One crack runs at a time, so a footstep or a stomp during those moments starts no other.

**A pit always shows the true layers in order.**
- Proved: a pit lists every layer of its column once, unchanged, from the surface to the ground. Laying snow never disturbs a buried layer.
- Only tested: that the page digs the column under the yeti, keeps it up to date, and prints it correctly.

**On a still mountain, with no change of weather between, a stomp does what the open pit said it would.**
- A stomp cracks the weakest snow within eight cells, if that can't bear it. The pit says "Solid" only if nothing would crack. Otherwise it gives the date of the frost, whether the crack would run under the yeti or only nearby, and whether snow would slide. A slide that starts nearby can still reach the yeti.
- Where one footstep would crack the spot, it says "Touchy!" with that frost's date. It goes on to tell of a stomp, unless that too would crack this frost under the yeti and slide.
- While snow is moving, the verdict is for the snow as it lies, and what it says of a stomp may be half a second old.
- Only tested, against real stomps at drawn spots in a dozen winters.

**Digging and reading a pit never crack or move any snow.**
- Proved: the yeti's digging leaves the snow, cracks and slides as they were, and working out the forecast changes nothing else in the game.
- Only tested: that the same is true of the order to dig, and of a pit that's left open.

**Each stomp on a still mountain, and each snowball, gets one piece of news about the snow.**
- It holds, cracks a little, collapses with a whumpf or slides. The news comes when the crack stops, which takes some seconds if it crosses the mountain. Small cracks from footsteps or from the snow's own weight aren't reported, and a stomp made while another crack is running gets no news of its own.
- Only tested.

The weather, the yeti, the cubs and the picture are only tested. The page's tests use a software GPU, and it hasn't been run on a real one.

## The code

It's all in site/src. rules/ has the snow and the cracks, in whole numbers. game.stet ties them to the terrain, the weather and the creatures, and never draws. draw/ has the shaders, beginning at scene.stet, and page/ has the panels and buttons. play.stet runs the game for each frame.

The page uses Stet's look, icons, dialog, toasts, tooltips, shortcuts and extra/gestures. It leaves out extra/zoomable, which scales markup where this needs the GPU's camera, and extra/data_table, since a pit's wall is a drawing whose rows are as tall as their layers and must never be sorted.
