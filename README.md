# The Slope Remembers Winter

Six weeks of made-up weather pile snow on a mountain while you watch. Clear nights leave frost, storms bury it, and wind moves snow from the ridges into the gullies. Then you lead a yeti across, to fetch three stranded cubs and carry them home to a cave, in time and with a heart to spare. One wrong step sends a crack through the buried frost, and the slab above it carries the yeti down into a fan of debris. The weather goes on, a day to the minute, and slopes also slide by themselves.

| To | Do this |
|-|-|
| Lead the yeti | Tap the snow, or hold the arrow keys |
| See the layers underfoot, what a stomp would do, and the marks around | Dig (D) |
| Set off a slope on purpose | Stomp (S) beside it, or Throw (T) one of the day's three snowballs |
| Aim a snowball | Tap a slope, or move the crosshair with the arrow keys and press Enter. Escape or Throw again keeps the snowball |
| See the marks everywhere, in free play | Peek (P) |
| Skip to the next sunrise, or the next mountain | Rest (R), New winter (N) |
| Look closer | Scroll or pinch, and drag |

Red stripes mark frost that's too weak for a footstep, and amber dots mark frost that's too weak for a stomp, with whoever is riding now. A mark speaks only for its own cell. Unmarked snow can break too, since a stomp cracks the weakest snow nearby and cracks spread, and a slide can run over it.

    stet run      # serves it at http://127.0.0.1:8080, for a browser that has WebGPU
    stet prove
    stet test

Help doesn't stop the clock, New winter doesn't ask first, and a stomp doesn't wait for digging to end. A held key repeats its button, and any mouse button leads the yeti.

Any other order cuts a rest short. A storm fills in the pits, and their marks go with them. Once the cubs are home, snowballs never run out. In free play, a new winter begins after 28 February, whether they're home or not.

While you aim, the arrow keys don't steer the yeti. The crosshair starts at the yeti, keeps three cells inside the mountain's edges, and crosses it either way in about four seconds, with the view following. A view that you've dragged away waits for an arrow key. Enter throws and does nothing else, so an arrow that's still held has to be pressed again to steer. A new winter ends the aiming. Zooming, looking around and reading the diary's past dates need a pointer.

An address such as `/?winter=7` always gives the same mountain and weather, for any number from 0 to 999,999,999, after which comes 0 again.

## Carrying the cubs

In a rescue and in free play alike, a cub climbs onto a yeti that stands or walks within seven cells of it. It stays on while the yeti digs, stomps, throws or rests, and all three can ride at once, each with its face and scarf showing. It gets off within seven cells of the cave, where it's home, or when the yeti is swept away. A dropped cub runs to the most ridge-like ground within 16 cells to either side of where the yeti was caught. That may be a gully's floor, another cub's spot or the cave's mouth, and it still has to be fetched.

**Riders make the yeti heavier,** as the hint says, so the way out may not bear the way home.

| Presses like this much snow | No rider | One | Two | Three |
|-|-|-|-|-|
| A footstep | 12.5 cm | 15.5 cm | 18.5 cm | 21.5 cm |
| A stomp | 22 cm | 25 cm | 28 cm | 31 cm |
| A snowball | 22 cm | 22 cm | 22 cm | 22 cm |

Climbing on or off is no footstep, and cracks nothing. The yeti walks as fast with riders, and its stomp reaches as far. The pit's verdict and the marks are for the yeti as heavy as it is now, so they change as a cub climbs on or off: the verdict at once, and the marks within about half a second. Snow that holds a snowball may not hold a stomp with a rider.

## A rescue, and free play

The page opens on a rescue, which can be lost. Free play, at an address such as `/?winter=7&play=free`, has all three cubs out at once, and no hearts, deadlines or bests. A button in Help starts this winter afresh in the other kind. New winter keeps the kind, and the address always gives the present winter and kind. These rules are a rescue's alone:

- **One cub at a time.** The left cub turns up at sunrise on 10 February, the right one on the 14th, and the middle one on the 18th. Each must be home before sunrise four days later. With no cub out, Rest lasts until the next one's sunrise, at three seconds a day. The whole game then runs at double speed, slides and all. In the first six weeks, Rest only skips to the morning of 10 February, as any other order does.
- **Three hearts.** The yeti loses one each time it's swept away, and never regains any. No slide can catch it within seven cells of the cave or of the trailhead, where it starts, though one that has caught it elsewhere may carry it there.
- **Only what the yeti has learned.** Peek is disabled. A snowball that's aimed more than 40 cells away lands at 40, on the same line, and a ring shows that reach while you aim.
- **The end.** It's won when the third cub gets home, and lost at the third tumble or when a cub's time runs out. A win gives the hearts left, and the hours that the cubs were out since their sunrises, added up and then rounded down. The calendar stands still behind that dialog, while slides finish. A tap beside the dialog closes it, and news may lie over it.
- **Stay and play,** or closing the dialog, goes on in free play, and the address says so. Each cub that isn't home is then on the ridge where it last waited, or on its usual one. That goes for a cub that was riding as its time ran out, too. The next winter is a rescue again.
- **The best.** The browser keeps each winter's best win: most hearts, then fewest hours. A tie isn't a new best. If bests can't be read or saved, the game plays on without them, and one damaged best loses them all.

In both kinds, in any window of 320 by 320 or more, the winter's number shows, and news never covers the pit's verdict, though on a phone it lies over the layers. A very short window hides the title. An arrow points to each stranded cub, and to the cave while a cub rides, whenever that's off the screen or behind a panel. The pit highlights each frost that its verdict names, unless that frost is missing or already crushed there.

## The rules

A *cell* is two meters square. A *blow* is a footstep, a stomp or a snowball. The mountain is *still* when nothing is cracking or sliding, and no blow is waiting.

The proofs are about the game's state, in both kinds of play, and don't rule out a crash, as on an overflow. Under every rule, these are only tested:
- **The world:** the making of the weather and the terrain, the pace of the clock, and which cell is under a spot.
- **The creatures:** how the yeti and the cubs move, that the yeti walks, digs and stomps when it's told to, how often it takes a footstep, and how much sliding snow it takes to catch it.
- **The page:** the keys, the pointer, the address, the words, the layout, the arrows, the pit's highlights and the picture. Its tests use a software GPU, and it hasn't been run on a real one.

**A rescue ends once, and nothing afterwards changes its result. It's won just when all three cubs got home in time with a heart left.**
- Proved: a result never changes, and only going on in free play puts it away. The cubs come left, right and middle, each on its own day. One counts just when it's home within its four days. A rescue is lost only at the third tumble, or once a cub's days are up, and never goes on past either. A win has the hearts that are left, and the hours from the cubs' sunrises to their homecomings, added up and then rounded down.
- Proved: each time that the yeti is swept away costs one heart, none comes back, and it's never swept away within seven cells of the trailhead or the cave.
- Only tested: the time of day that goes into the hours, and all that the page says and does about the result.

**In a rescue, a rest that's asked for with no cub out ends on the day that the next cub turns up.**
- Proved: Rest is set to end on that day, and any other rest on the next day. The calendar ends a rest on the day that it was set for, and no sooner.
- Only tested: that it ends at sunrise, how long that takes, and that another order cuts it short and nothing else in the game does.

**One slide sweeps the yeti away once at most.**
- In both kinds of play, no snow that was already sliding when the yeti was caught can catch it again, even if it's from another slide. A slide that lets go later can. Any snow carries a yeti that's still tumbling.
- Proved: the yeti is swept away only with snow beside it that has let go since it was last caught.
- Only tested: that it takes enough of that snow, moving fast enough, and that such snow does catch it.

**A cub rides just from when it's fetched until it's home or the yeti is swept away.**
- The one exception is Stay and play after a cub's time has run out, which puts it back on its ridge.
- Proved: a stranded cub climbs on just when the yeti stands or walks within seven cells of it. A rider is at the yeti's spot, and gets off just when the yeti is swept away or is within seven cells of the cave. No order puts a cub on or takes one off, and climbing on or off leaves the snow, its cracks and the waiting blows as they were.
- Only tested: where a dropped cub runs, the hint, and that each rider's face and scarf show. Cubs who are dropped together share a spot, and are drawn side by side.

**Each rider adds 3 cm to a footstep and a stomp, and nothing to a snowball.**
- Proved: each footstep presses like 12.5 cm and each stomp like 22 cm, with 3 cm more for each cub that's riding as it's made. Each snowball presses like 22 cm. A blow that has to wait keeps its load, whoever climbs on or off meanwhile.
- Only tested: that the yeti walks as fast with riders.

**Only a better win of the same winter replaces a best.**
- Proved: a win becomes its winter's best just when it's the first, or has more hearts, or as many in fewer hours. No other winter's best changes.
- Only tested: that the page records each win once and nothing else, and the saving and reading. If any saved best can't be read, they all count as none, and the next win starts them again. If a win can't be saved, the dialog gives no best.

**During a rescue, no mark shows beyond the reach of the yeti's unfilled pits, and no snowball flies more than 40 cells.**
- Proved: Peek is never on, no snowball in the air is bound more than 40 cells from where it was thrown, and one that's aimed within 40 goes just where it's aimed.
- Only tested: that a far one lands at 40 on the same line, the ring, and where marks are drawn.

**The same weather and blows do the same to the snow in both kinds of play.**
- Only tested: that the two, played side by side, leave the very same snow, and that a long rest has the same slides as a rest on each of its days.

**Every unit of snow that leaves the slope arrives somewhere below.**
- Proved: all the snow that has fallen is lying somewhere or sliding, and once the mountain is still, all of it is lying. None slides for more than twelve seconds. Slides and wind make no snow, and the wind drops all it lifts.
- Proved of where a slide lands: on lower ground than it left, and with every unit lower than it lay, counting the snow that's already heaped there. Snow that finds no such room rolls on down. Only at the foot of the mountain would it have to land without any.
- Proved of its heaps: debris doesn't land where the snow is over a meter deeper and higher than on the next cell, if it could lie there instead. A thick block that lands whole, or a later slide, can still leave a wall of several meters.
- Only tested: that the heights in the proof are the terrain's, that there's lower ground below every cell but those at the foot, and where the snow goes: into a fan, or from ridges into gullies.
- "Below" is about slides. Wind may carry snow uphill and build deep drifts at the crest, as real wind does. Powder clouds, snowballs and the holes of pits are for show, and move no snow.

**A crack spreads only through connected weak snow loaded past its strength.**
- Proved of its start: a crack begins in the weakest frost within the blow's reach, and keeps to that night's frost. Each cell has its own strength, and its load comes from the snow that's really on it. The blow adds to that only where the crack begins. Every frost that's buried 12 cm or more counts. The snow holds just when all the frost within reach can bear the blow, so long as no cell has two frosts of one night.
- Proved of its spread: each broken cell bears more than its strength, breaks only once, and shares a side with one that broke earlier, unless it's the first. A failed cell shares its whole load evenly among its unbroken neighbors, if it has any, and each that's then past its strength does break.
- Proved of its end: only cracked cells let go, once the crack has stopped. Each one's slab leaves at the frost that cracked, if the crack has twelve cells or more and the ground there is steep and has lower ground below. Otherwise just that frost is crushed. Every other cell can only gain debris.
- Only tested: how strong a frost is, the slope and the date that go into its strength and load, how far a blow reaches, and that no cell has two frosts of one night.
- A running crack keeps the loads and strengths that it began with, even if weather or debris arrives. A cell whose slab the wind has meanwhile stripped is left as it is.

**A pit always shows the true layers in order.**
- Proved: the open pit lists every layer under the yeti once, as it is now, from the surface to the ground. New snow goes on top, and joins the top layer only if that has the same grain and day. Weather takes nothing but storm snow from the top, and leaves every other layer in its place, with its grain and date.
- Only tested: that the dates run in order and agree with the diary, that debris has the date of its slide, and that the page prints the pit correctly, the right way up, and keeps it up to date.

**On a still mountain, with no weather, other crack or change of riders between, a stomp does what the open pit said it would.**
- A stomp cracks the weakest snow within eight cells, if that can't bear it. The pit says "Solid" only if nothing would crack. Otherwise it gives the date of the frost, whether the crack would run under the yeti or only nearby, and whether snow would slide. A slide that starts nearby can still reach the yeti.
- Where one footstep would crack the spot, it says "Touchy!" with that frost's date. It goes on to tell of a stomp, unless that too would crack this frost under the yeti and slide.
- While snow is moving, the verdict is for the snow as it lies, and what it says of a stomp may be half a second old.
- Proved: the pit's forecast uses the same blow as the real stomp, riders and all, so they agree on whether snow cracks, and which frost. On a still mountain the forecast is never stale, and making one always ends. A cell is rated touchy just when one of its frosts can't bear a footstep, and solid just when all can bear a stomp, with whoever is riding now.
- Only tested, against real stomps at drawn spots in a dozen winters: whether the crack runs under the yeti, whether snow slides, and the pit's words. Drawing the ratings as marks is only tested too. They're drawn over rock as well as snow, though a fir, a figure or the cave can stand in front of one.

**Digging and reading a pit never crack or move any snow.**
- Proved: no order cracks or moves snow by itself, the yeti's digging leaves the snow, cracks and slides as they were, and working out the forecast changes nothing else in the game. Once the cracks and slides that follow a storm or a wind are over, a still mountain stays as it is until there's weather or a blow.
- Only tested: that those cracks and slides come to an end, and that a yeti who stands in a pit takes no footsteps.
- Snow may still slide by itself while the yeti digs, and a storm's slide waits for any that's already running. Any order, even Dig, skips what's left of the first six weeks, whose weather then arrives at once.

**No footstep, stomp or snowball is lost, and none strikes twice.**
- One crack runs at a time. A blow that comes meanwhile leaves its footprint or its puff at once, and waits. Waiting blows strike where they were made, in the order in which they came, on the snow as it then lies, as soon as the cracks before them have stopped. The yeti goes on walking, and the mountain isn't still while a blow waits.
- A snowball comes when it lands, and a stomp when the yeti's feet do, so a yeti that's swept away in mid-jump hasn't stomped. Pressing Stomp does nothing while the yeti is digging, stomping or caught. A new winter leaves the old mountain's blows behind.
- Proved: each footstep, each finished stomp and each snowball that lands takes one place in line, with its own spot and load. Blows leave the line only by striking the snow, oldest first, and one waits only while a crack is running.
- Only tested: that a snowball does land, and that the game runs each crack until it stops, so that the line moves on.

**Every stomp and every snowball gets one piece of news about the snow, whatever else is cracking.**
- It holds, cracks a little, collapses with a whumpf or slides. The news comes when the blow's own crack stops, which takes some seconds if it crosses the mountain. Small cracks from footsteps or from the snow's own weight aren't reported. The page shows three pieces at a time, and a fourth waits until the oldest has had a second and a half.
- Proved: if the snow holds, that's the news as the blow strikes. Otherwise the crack gets one piece as it stops, with its frost's date.
- Only tested: which kind of news a crack gets, its volume of snow, its words, and that the page shows it.

**A throw that's aimed while the yeti digs or stomps is made as soon as it finishes.**
- Only one throw waits, and a later one replaces it. A snowball is spent only when it flies. While the yeti is caught in a slide, Throw is disabled, and being caught ends any aiming and drops a waiting throw. The aiming also ends if a waiting throw takes the last snowball.
- Proved: with a snowball left, a free yeti throws at once, and a busy one keeps the latest throw for just as long as it digs or stomps. No order spends a snowball without sending it to its spot, or in a rescue, to a spot within reach.
- Only tested: that the waiting throw is made the moment that the yeti is free, the button, and the aiming.

**No pinch takes the buttons, the hearts or the winter's number off the screen.**
- A pinch on the snow zooms the view. On a panel, a dialog or a piece of news it zooms nothing, whether it's made on a touch screen or a trackpad. Nor does the wheel with Ctrl held, which is how a trackpad's pinch arrives. The browser's own keys and menu still enlarge the page, and a long pit and Help still scroll.
- This is only tested, in Chromium with emulated touch, and hasn't been tried on a real phone.

**The whole yeti shows, clear of the buttons, when a winter begins, when the window changes size, and wherever it walks or is carried.**
- That goes for any window of 320 by 320 or more, and for its riders too. The view may pass the picture's edges to show them, and never zooms so close that they wouldn't fit.
- In a new winter or window, the view finds the yeti at once, and holds it for two seconds. It also keeps it from behind the other panels if there's room.
- A yeti that moves shows within a second, and stays so when it stops. Along the foot of the mountain the view rises to lift it over the buttons, and settles back as it leaves.
- A player can drag the view away from a standing yeti, even in those two seconds, and it stays there. Moving the crosshair takes the view away too.
- All of this is only tested.

## The code

It's all in site/src. rules/ has the snow, the cracks, a rescue's score and the bests, in whole numbers. game.stet ties them to the terrain, the weather and the creatures, and never draws. draw/ has the shaders, beginning at scene.stet, and page/ has the panels and buttons. play.stet runs the game for each frame.

The page uses Stet's look, icons, dialog, toasts, tooltips, shortcuts, storage and extra/gestures. It leaves out extra/zoomable, which scales markup where this needs the GPU's camera, and extra/data_table, since a pit's wall is a drawing whose rows are as tall as their layers and must never be sorted.
