// How a rescue ended, and the ways to go on from it.
import widgets/dialog
import ../play
import ../rules/rescue { Outcome }
import ./records

pub view Ending(outcome: Outcome) {
  title = if outcome is :won(_) { "The rescue is won" } else { "The rescue is lost" }

  <dialog.Dialog aria-label={title} on.close={play.stay_and_play()}>
    <h2>{title}</h2>
    <p>
      match outcome {
        :won(
          win
        ) => "Everyone is home, with {win.hearts.with_noun("heart", "hearts")} left. The cubs were out for {win.hours.with_noun("hour", "hours")}."
        :out_of_hearts => "The yeti was swept away for the third time, and has no hearts left."
        :out_of_time => "The cub's time ran out before it got home."
      }
    </p>
    if records.best_of(play.seed) is some(best) {
      <p>
        if outcome is :won(_) and records.is_new_best { <strong>"A new best! "</strong> }
        "The best for winter {play.seed} is {best.hearts.with_noun("heart", "hearts")} and {best.hours.with_noun("hour", "hours")}."
      </p>
    }
    <div class="row">
      <button class.primary={outcome is not :won(_)} on.click={play.start_afresh(:rescue)}>
        "Try again"
      </button>
      <button class.primary={outcome is :won(_)} on.click={play.next_winter()}>
        "Next winter"
      </button>
      <button on.click={play.stay_and_play()}>"Stay and play"</button>
    </div>
  </dialog.Dialog>
}
