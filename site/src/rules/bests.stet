// Each winter's best win.
import json { Json }
import ./rescue { Win }

pub type Bests { wins: Map<Int, Win> = Map() }
  // No winter's best is ever lost, or swapped for one that's no better.
  claim every method {
    every winter, was in old @wins {
      @wins.get(winter) is some(now)
        and (now == was or (now.hearts, -now.hours) > (was.hearts, -was.hours))
    }
  }

pub Bests is Json

pub fn Bests.new() -> Bests { Bests {} }

pub fn Bests.of(self, winter: Int) -> Win? { @wins.get(winter) }

fn beats(win: Win, best: Win) -> Bool {
  if win.hearts != best.hearts { win.hearts > best.hearts } else { win.hours < best.hours }
}

// Returns whether it's a new best.
pub fn Bests.record(edit self, winter: Int, win: Win) -> Bool {
  // The most hearts win, and then the fewest hours. A tie isn't new.
  claim result
    == if old @of(winter) is some(best) {
      win.hearts > best.hearts or (win.hearts == best.hearts and win.hours < best.hours)
    }

  claim if result { @of(winter) == win } else { identical(self, old self) }
  claim every other: Int { other == winter or @of(other) == old @of(other) }

  if @of(winter) is some(best) and not beats(win, best) { return false }
  @wins[winter] = win
  true
}

test "only a better win of the same winter replaces a best" {
  var bests = Bests()
  expect bests.record(7, Win { hearts: 2, hours: 37 })
  bests = json.decode<Bests>(json.encode(bests))
  expect not bests.record(7, Win { hearts: 2, hours: 37 })
  expect not bests.record(7, Win { hearts: 1, hours: 20 })
  expect bests.record(7, Win { hearts: 3, hours: 60 })
  expect bests.record(7, Win { hearts: 3, hours: 59 })
  expect bests.of(7) == Win { hearts: 3, hours: 59 } and bests.of(8) is none
}
