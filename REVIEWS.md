# Reviews

Nothing below is still open. The bugs in Rest and in pinching are fixed, the trailhead is a shelter, and one slide costs one heart. The owner has settled the rest as the game plays, and README.md gives those rules.

## 8 January 2027, at 6ab35c6

**Tried on the page,** with the software GPU: keys behind Help, two dialogs at once, a finger held down as a dialog opens, odd addresses, another tab's best, a damaged best, random clicks and keys, and three riders standing, digging and stomping, in windows down to 320 by 320.

**Tried on the game without its page:** random orders in 240 winters of both kinds, half of them the highest numbers, with over 2,000 pits checked against real stomps; 150 rescues played blindly; and the first 40 seconds of 1,500 left alone. Nothing panicked, no pit was wrong, and every column's dates were in order. Debris walls reached 6.8 m, which README.md allows and which hurts nobody.

### Bug

**1. Rest in the first six weeks sleeps through the first cub's first day.**
- Input: open `/?winter=1`, and press Rest while the weather is piling up. No cub is out, the page says "Next cub: sunrise on 10 Feb", and Rest's tip says "with no cub out, for the next cub".
- Right answer: the rest ends on the morning of 10 Feb, with the cub just out. README.md and Help both say that with no cub out, Rest lasts until the next one.
- What it did: it rested on until sunrise on 11 Feb. That uses one of the cub's four days, and 24 hours are on the score before the yeti has moved. Winter 13 does the same.
- The test "with a cub out, a rest ends at the next sunrise, even as the first order" expects this, though no cub is out when the player presses Rest.

### For the owner to decide

These were all seen. None breaks a rule as README.md gives it, but each could hurt a player.

1. **Should one slide cost two hearts?** The yeti can climb out into the slide that buried it, and be swept away again a sixtieth of a second later, so that running doesn't help. In the rescue of winter 31, give an order, wait 20 seconds, walk to (57, 71) and stomp. One avalanche leaves one heart.
2. **Should the trailhead be safe at the start?** In 160 of winters 0 to 999, a player who only watches, as the hint suggests, loses a heart within 40 seconds of opening the page. At `/?winter=51` or `/?winter=73`, one slide takes two within 25 seconds.
3. **Should a tap beside a rescue's last dialog close it?** Tapping the snow is how the game is played, so a tap can easily come just as the dialog opens. That goes on in free play, and the result can't be read again. A win's best is saved before the dialog opens.
4. **Should Help stop the clock?** It doesn't, and a rescue can be lost behind it.
5. **Should a stomp wait for the digging to end, as a throw does?** At (30, 78) in winter 1, press Dig, and half a second later Stomp. There's no stomp and no news.
6. **Should a rider stay on through Stay and play?** In winter 1, carry the cub to the trailhead, and let its time run out. Stay and play puts it back on its ridge. README.md gives this as the one exception, but the latest ticket's "must hold" has none.
7. **Should one damaged best cost all the others?** With a good best for winter 5 and one of 0 hearts for winter 6 in storage, a win of winter 13 leaves only its own, with no warning. The game itself never wrote such an entry.
8. **Should a dropped cub stand apart from one that's already waiting?** In free play of winter 40, give an order, wait 20 seconds, and walk to (132, 30) and then toward (23, 34). The purple cub is dropped, and ends up hidden behind the yellow one, with only its ring showing.

## 8 January 2027, a second review, at c1a9c6e

The code is as it was for the review above, so its bug and its questions still stand.

**Tried on the built site in Chromium,** with the software GPU, an emulated touch screen and the browser's own input events: pinches on the snow and on the pit's panel, other mouse buttons, a drag that ends on the buttons, held keys, keys after Throw is disabled, news over a dialog, phones on their sides, and a whole winter into spring with Peek on. The page's own memory stayed level over 60 new winters, and the GPU's wasn't measured. Nothing ran on a real phone.

**Tried on the game without its page:** where a dropped cub goes in 1,000 winters, 300 whole rescues played blindly, and 300 whole winters of snowballs at marked snow. Nothing panicked, and the smallest avalanche of those winters was 8 m³, so none was reported as 0. Drifts reached 35 m on the crest's top row, which README.md allows and where the yeti can't go.

### Bugs

**1. On a phone, pinching a pit's panel can leave the game with no buttons.**
- Input: on a touch screen of 390 by 664, open `/?winter=13` and press Dig. Spread two fingers on the lowest layers to read their small print, until they're about 2.4 times the size. Then tap the snow under the panel, to walk on.
- Right answer: the buttons, the hearts and the winter's number show, or a pinch brings them back. README.md and Help give pinching as the way to look closer, and Dig, Stomp, Throw and Rest have no other way in on a phone.
- What it did: the pit closed, and only the mountain was left on the screen. Pinching in, dragging up or down and tapping twice brought nothing back, and the rescue's clock ran on. At 1.6 times the buttons and hearts were gone too, but part of the diary showed. Turning the phone brought a panel into view, and a pinch on a panel does undo the zoom, but nothing tells the player so.

**2. A dropped cub doesn't always run to a ridge.**
- Input: in the rescue of winter 460, give the first order at the trailhead, wait 20 seconds, walk to the cub at (21, 34), and then straight toward the cave at (179, 18). The yeti is swept away near (40, 32).
- Right answer: the cub runs to a ridge, as the ticket and README.md both say. There's one about 20 cells to the left, and another about 25 to the right.
- What it did: the cub moved two cells, and stayed at (42, 32), on the floor of the gully and in the middle of the slide's bed. The same walk to the first cub and the cave drops it in 651 of winters 0 to 999. In 15 of those, such as 148, 440 and 382, it stops on the slide's bed, with little or no ridge under it. Its own cell was solid in all 15, so the harm is small.

### For the owner to decide

These were all seen, and none breaks a rule as README.md gives it.

1. **Should a cub that runs to the cave be home?** Take the walk of bug 2 in winter 21, to (52, 34) and then (178, 18). The cub is dropped, runs to the cave, and stands in its mouth, still stranded. Rest until 14 Feb, and the rescue is lost: "The cub's time ran out before it got home." Nine of those 651 cubs stop within seven cells of the cave.
2. **Should New winter ask before it ends a rescue?** It's next to Rest, and one press throws the rescue away. It adds nothing to the browser's history, so Back can't return to it.
3. **Should news lie over a rescue's last dialog?** At 320 by 568, open `/?winter=1`, dig, and rest four times. For some seconds, three pieces of news can hide the result and most of Try again and Next winter. Here the rests were hurried, so more news was showing than a player may get.
4. **Should a held key repeat its button?** Holding T turns the aiming on and off again, holding N skips a winter at each repeat, and holding R rests on through one sunrise after another.
5. **Should a right or middle click lead the yeti?** Both do, so asking for the browser's menu can send it across a slope.
