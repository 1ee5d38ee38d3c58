# The Slope Remembers Winter

This is a game for the browser, about reading snow. Six weeks of made-up weather pile snow on a mountain while you watch. Clear nights leave frost, storms bury it, and wind moves snow from the ridges into the gullies. Then you lead a yeti across, to fetch three stranded cubs and carry them home to a cave. One wrong step sends a crack through the buried frost, and the slab above it carries the yeti down into a fan of debris.

## Your first rescue

Run `stet run`, and open <http://127.0.0.1:8080/?winter=2054> in a browser that has WebGPU.

1. Press Dig. The yeti digs a pit at the trailhead, where it starts. The pit lists the layers, and says "Solid. A stomp here would crack nothing."
2. Tap the cub in the yellow scarf, on the left. The yeti walks there, and the cub climbs on.
3. Tap the cave, on the right. When the cub is home, the hint begins "The cub is safe."
4. Press Rest, and wait for the cub in purple to turn up on 14 Feb. Fetch it in the same way.
5. Rest again, and fetch the cub in green on 18 Feb.
6. A dialog says "The rescue is won" and "Everyone is home, with 3 hearts left." It also gives the hours that the cubs were out, which depend on how quick you were.

In this winter the straight way is safe, if you don't linger for minutes. In most winters it isn't, so dig before you cross a gully, and keep to the rock.

| To | Do this |
|-|-|
| Lead the yeti | Tap the snow, or hold the arrow keys. |
| Learn about the snow here | Press Dig (D). |
| Set off a slope on purpose | Press Stomp (S) beside it, or Throw (T) a snowball at it. |
| See the marks everywhere, in free play | Press Peek (P). |
| Skip ahead | Press Rest (R) or New winter (N). |
| Look closer | Scroll or pinch, and drag. |

## The rules

A *cell* is two meters square. A *blow* is a footstep, a stomp or a snowball. The mountain is *still* when nothing is cracking or sliding, and no blow is waiting.

### The winter

- Each number from 0 to 999,999,999 always gives the same mountain and weather, and after the last comes 0 again.
- The page opens on a *rescue*, which can be lost. *Free play*, as at `/?winter=7&play=free`, has all three cubs out at once, and no hearts, deadlines or bests. The address always gives the present winter and kind. The same weather and blows do the same to the snow in both kinds.
- New winter keeps the kind, and starts afresh without asking. A button in Help starts this winter afresh in the other kind. In free play, a new winter also begins after 28 February, whoever is home.
- Any order skips what's left of the first six weeks, whose weather then arrives at once. From the morning of 10 February, a day takes a minute, even behind Help.
- Rest lasts until the next sunrise, and any other order cuts it short.

### The snow

- **Every unit of snow that leaves the slope arrives somewhere below,** within twelve seconds. It lands on lower ground than it left, and lower than it lay, counting what's already heaped there. If it finds no such room it rolls on, as far as the foot of the mountain.
- Debris doesn't land where the snow is over a meter deeper and higher than on the next cell, if it could lie there instead. A thick block or a later slide can still leave a wall of several meters.
- Wind drops all that it lifts, but may carry it uphill into deep drifts. Weather takes only storm snow from the top. New snow goes on top, and joins the top layer only if that has the same grain and day. Powder clouds, snowballs and the holes of pits move no snow.
- **A crack spreads only through connected weak snow loaded past its strength.** It begins in the weakest frost within a blow's reach, if that can't bear the blow, and keeps to that night's frost. Every frost that's buried 12 cm or more counts. A cell's load is the snow on it, and the blow adds to that only where the crack begins.
- A cell breaks once, and shares its whole load evenly among its unbroken neighbors, which break if they're then past their strength. A running crack keeps the loads and strengths that it began with.
- When a crack stops, each cracked cell's slab leaves at that frost, if the crack has twelve cells or more and the ground is steep with lower ground below. Otherwise just the frost is crushed. A cell that the wind has meanwhile stripped is left as it is.
- After a storm or a wind, slopes may slide by themselves, once any running slide is over. After that, a still mountain stays as it is until there's weather or a blow.
- **One slide sweeps the yeti away once at most.** No snow that was sliding when it was caught can catch it again, though any snow carries it while it tumbles.

### Blows

| Presses like this much snow | No rider | One | Two | Three |
|-|-|-|-|-|
| A footstep | 12.5 cm | 15.5 cm | 18.5 cm | 21.5 cm |
| A stomp, which reaches eight cells | 22 cm | 25 cm | 28 cm | 31 cm |
| A snowball | 22 cm | 22 cm | 22 cm | 22 cm |

- A blow comes when the yeti's feet or the snowball land, so a yeti that's swept away in mid-jump hasn't stomped. Stomp does nothing while the yeti is digging, stomping or caught.
- **No blow is lost, and none strikes twice.** One crack runs at a time, and a blow that comes meanwhile leaves its footprint or puff and waits, while the yeti walks on. Waiting blows strike in order, where they were made and with the load they had, on the snow as it then lies.
- **Every stomp and snowball gets one piece of news,** when its own crack stops: the snow holds, cracks a little, collapses with a whumpf or slides. Other small cracks aren't reported.

### Pits and marks

- **A pit always shows the true layers in order,** as they are now, each with the date of its weather or its slide. Digging and reading one never crack or move any snow. A storm fills in the pits, and their marks go with them.
- **A stomp does what the open pit said it would,** on a still mountain with no weather, other crack or change of riders between. The pit says "Solid" only if nothing would crack. Otherwise it gives the frost's date, whether the crack would run under the yeti or only nearby, and whether snow would slide. While snow is moving, this may be half a second old.
- Where one footstep would crack the spot, the pit says "Touchy!" with that frost's date. It goes on to tell of a stomp, unless that too would crack this frost under the yeti and slide. It highlights each frost that it names, unless that's missing or crushed there.
- Around a pit, red stripes mark frost that's too weak for a footstep, and amber dots mark frost that's too weak for a stomp. Marks show over rock too, though a fir, a figure or the cave can hide one. A mark speaks only for its own cell, so a stomp, a crack or a slide from nearby can still reach unmarked snow.
- The pit and the marks count whoever is riding now. When that changes, the pit follows at once, and the marks within about half a second.

### Snowballs

- The yeti has three snowballs a day, and they never run out once all the cubs are home. One is spent only when it flies.
- After Throw, tap a slope, or move the crosshair with the arrow keys and press Enter. Escape or Throw again keeps the snowball. The arrows don't steer the yeti meanwhile, and one that's still held after Enter has to be pressed again. That Enter does nothing but throw.
- The crosshair starts at the yeti, keeps three cells inside the mountain's edges, and crosses it either way in about four seconds. The view follows it, but one that you've dragged away waits for an arrow key.
- A throw that's aimed while the yeti digs or stomps is made as soon as it finishes, and a later one replaces it.
- Being caught disables Throw and drops a waiting throw. Aiming ends then, or with a new winter, or when a waiting throw takes the last snowball.

### The cubs

- **A cub rides just from when it's fetched until it's home or the yeti is swept away.** It climbs onto a yeti that stands or walks within seven cells of it, and it's home within seven cells of the cave. Climbing on or off cracks nothing.
- All three can ride at once, each with its face and scarf showing. The yeti walks as fast with them, and the hint says that it's heavier.
- A dropped cub runs to the most ridge-like ground within 16 cells to either side of where the yeti was caught. That may be a gully's floor, another cub's spot or the cave's mouth, and it still has to be fetched. Cubs who are dropped together are drawn side by side.

### A rescue

- The left cub turns up at sunrise on 10 February, the right one on the 14th, and the middle one on the 18th. Each must be home before sunrise four days later.
- With no cub out, Rest lasts until the next one turns up, so in the first six weeks it only skips them. A day of such a rest takes three seconds, and slides run at double speed.
- The yeti has three hearts, and loses one for good each time it's swept away. No slide can catch it within seven cells of the cave or the trailhead, though one may carry it there.
- Peek is disabled, so marks show only around unfilled pits. A snowball that's aimed more than 40 cells away lands at 40, on the same line, and a ring shows that reach.
- **It's won when the third cub gets home, and lost at the third tumble or when a cub is late.** Nothing afterwards changes the result. The calendar stands still behind the dialog, while slides finish. A win gives the hearts left, and the hours from the cubs' sunrises to their homecomings, added up and then rounded down.
- Stay and play goes on in free play, as does closing the dialog or tapping beside it. Each cub that isn't home, even a rider, goes to the ridge where it last waited, or to its usual one. The next winter is a rescue again.
- **The browser keeps each winter's best win,** which has the most hearts and then the fewest hours. A tie isn't a new best. If one saved best can't be read, they all count as none, and the next win starts them again. If a win can't be saved, the dialog gives no best.

### The page

These hold in any window of 320 by 320 or more.

- The winter's number always shows, though a very short window hides the title. An arrow points to each stranded cub, and to the cave while a cub rides, whenever that's off the screen or behind a panel.
- Three pieces of news show at a time, and a fourth waits until the oldest has had a second and a half. News never covers the pit's verdict, but may cover its layers on a phone, or a dialog.
- **The whole yeti and its riders show clear of the buttons.** The view passes the picture's edges if it must, and never zooms too close for them. In a new winter or window it finds the yeti at once, clear of the other panels too if there's room, and holds it for two seconds. A yeti that moves shows within a second, and stays so when it stops. The view rises for it along the foot of the mountain, and settles back as it leaves.
- You can always drag the view away from a standing yeti, and it stays there.
- **No pinch takes the buttons, the hearts or the winter's number off the screen.** A pinch on the snow zooms the view. Anywhere else it zooms nothing, on a touch screen or a trackpad, and nor does the wheel with Ctrl held. The browser's own keys and menu still enlarge the page, and a long pit and Help still scroll.
- A held key repeats its button, and any mouse button leads the yeti. Zooming, looking around and reading the diary's past dates need a pointer.

## What is proved, and what is only tested

`stet prove` checks the claims in the code, for both kinds of play. They're about the game's state, and don't rule out a crash, as on an overflow. Whatever isn't called proved here is only tested.

**Slides.** It's proved that all the snow that has fallen is lying somewhere or sliding, that none slides past its time, and that it lands and heaps only where the rules allow. So is what weather may do to the layers. It's only tested that there's lower ground below every cell but those at the foot, that the proof's heights are the terrain's, and that snow ends up in fans and gullies.

**Cracks.** It's proved where a crack begins, how it spreads and what lets go, that any other cell can only gain debris, and that no order cracks snow by itself. A mountain that has come to rest is proved to stay so until there's weather or a blow. The proof that snow holds just when all the frost in reach can bear the blow needs each cell to have at most one frost of a night, which is only tested. So are a frost's strength, the slope and date that go into strength and load, how far a blow reaches, and that cracks and slides come to an end.

**Blows.** Their loads are proved, and so is that each takes one place in line and leaves it only by striking, oldest first. It's proved that each stomp and snowball is answered once, at once if the snow holds, and otherwise with its frost's date. It's only tested that a snowball lands, that the line moves on, and which kind of news a crack gets.

**Pits.** It's proved that the open pit lists the layers under the yeti from the top down, that digging and reading change no snow, and that a cell is rated too weak for a footstep or a stomp just when one of its frosts is. The forecast is proved to use the real stomp's blow, so they agree on whether snow cracks and which frost. It always ends, and is never stale on a still mountain. Whether the crack runs under the yeti and whether snow slides are only tested, against real stomps in a dozen winters. So are the layers' dates.

**Snowballs.** It's proved that a free yeti throws at once, that a busy one keeps the latest throw for just as long as it's busy, and that no order spends a snowball without sending it. One that's aimed within reach goes just there, and none in a rescue goes beyond it. It's only tested where a far one lands, and that a waiting throw is made the moment that the yeti is free.

**Cubs and tumbles.** It's proved just when a cub climbs on and off, and that this cracks nothing. It's proved that the yeti is swept away only by snow beside it that has let go since it was last caught, and never in a rescue's shelters. How much snow that takes, that such snow does catch it, and where a dropped cub runs are only tested.

**A rescue.** The cubs' turns, the deadlines, the hearts, the ways to win and lose, the sum of the hours and the lasting result are proved. So are that Peek is never on, the day on which a rest ends, and that only a better win of the same winter replaces a best. It's only tested that the hours use the right time of day, that a rest ends at sunrise unless an order cuts it short, and that the page records, saves and reads the bests.

**The rest.** The making of the weather and the terrain, the pace of the clock, how the creatures move and obey, and that both kinds of play leave the same snow are only tested. So is all of the page, with its words, marks, keys and view. Its tests use Chromium with a software GPU and emulated touch, and it hasn't been tried on a real GPU or phone.

## The code and the tests

The code is in site/src.

| Where | What it has |
|-|-|
| rules/ | The snow, the cracks, a rescue's score and the bests are here, in whole numbers. |
| game.stet and game/ | These tie the rules to the terrain, the weather, the creatures, the waiting blows and the pits, which have modules beside them. None of them draws. |
| play.stet | This runs the game for each frame, with input.stet, aiming.stet and device.stet. |
| app.stet and page/ | These are the page, its panels, its buttons and its hint. |
| draw/ | The shaders and the camera are here, beginning at scene.stet. |

`stet test` runs the tests. A module's own are beside it, in a .tests file of the same name, and game.tests has the helpers for playing a game. The tests that open the page are in app.tests and, by subject, in page_tests/, where helpers.tests has what they share. `stet test --scripts` also runs test/trackpad.py, which pinches the built page as a trackpad does, since a page test can't.

The page uses Stet's look, icons, dialog, toasts, tooltips, shortcuts, storage and extra/gestures. It leaves out extra/zoomable, which scales markup where this needs the GPU's camera, and extra/data_table, since a pit's wall is a drawing whose rows are as tall as their layers and must never be sorted.
