# Reviews

## 8 January 2027, at 6ab35c6

**Tried on the page,** with the software GPU: keys behind Help, two dialogs at once, a finger held down as a dialog opens, odd addresses, another tab's best, a damaged best, random clicks and keys, and three riders standing, digging and stomping, in windows down to 320 by 320.

**Tried on the game without its page:** random orders in 240 winters of both kinds, half of them the highest numbers, with over 2,000 pits checked against real stomps; 150 rescues played blindly; and the first 40 seconds of 1,500 left alone. Nothing panicked, no pit was wrong, and every column's dates were in order. Debris walls reached 6.8 m, which README.md allows and which hurts nobody.

### Bug

**1. Rest in the first six weeks sleeps through the first cub's first day.**
- Input: open `/?winter=1`, and press Rest while the weather is piling up. No cub is out, the page says "Next cub: sunrise on 10 Feb", and Rest's tip says "with no cub out, for the next cub".
- Right answer: the rest ends on the morning of 10 Feb, with the cub just out. README.md and Help both say that with no cub out, Rest lasts until the next one.
- What it did: it rested on until sunrise on 11 Feb. That uses one of the cub's four days, and 24 hours are on the score before the yeti has moved. Winter 13 does the same.
- The test "with a cub out, a rest ends at the next sunrise, even as the first order" expects this, though no cub is out when the player presses Rest.

### For the owner to decide

These were all seen. None breaks a rule as README.md gives it, but each could hurt a player.

1. **Should one slide cost two hearts?** The yeti can climb out into the slide that buried it, and be swept away again a sixtieth of a second later, so that running doesn't help. In the rescue of winter 31, give an order, wait 20 seconds, walk to (57, 71) and stomp. One avalanche leaves one heart.
2. **Should the trailhead be safe at the start?** In 160 of winters 0 to 999, a player who only watches, as the hint suggests, loses a heart within 40 seconds of opening the page. At `/?winter=51` or `/?winter=73`, one slide takes two within 25 seconds.
3. **Should a tap beside a rescue's last dialog close it?** Tapping the snow is how the game is played, so a tap can easily come just as the dialog opens. That goes on in free play, and the result can't be read again. A win's best is saved before the dialog opens.
4. **Should Help stop the clock?** It doesn't, and a rescue can be lost behind it.
5. **Should a stomp wait for the digging to end, as a throw does?** At (30, 78) in winter 1, press Dig, and half a second later Stomp. There's no stomp and no news.
6. **Should a rider stay on through Stay and play?** In winter 1, carry the cub to the trailhead, and let its time run out. Stay and play puts it back on its ridge. README.md gives this as the one exception, but the latest ticket's "must hold" has none.
7. **Should one damaged best cost all the others?** With a good best for winter 5 and one of 0 hearts for winter 6 in storage, a win of winter 13 leaves only its own, with no warning. The game itself never wrote such an entry.
8. **Should a dropped cub stand apart from one that's already waiting?** In free play of winter 40, give an order, wait 20 seconds, and walk to (132, 30) and then toward (23, 34). The purple cub is dropped, and ends up hidden behind the yellow one, with only its ring showing.
