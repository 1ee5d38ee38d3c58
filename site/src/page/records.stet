// The bests that this browser keeps. If it can't, the game plays on without them.
import storage
import ../rules/bests { Bests }
import ../rules/rescue { Win }

live saved = storage.slot("bests", Bests(), shows_notice: false)

// Whether the latest win was a new best.
pub var is_new_best = false

pub fn record(winter: Int, win: Win) { @is_new_best = @saved.change(it => it.record(winter, win)) }

pub fn best_of(winter: Int) -> Win? {
  if @saved.has_failed { none } else { @saved.value.of(winter) }
}
