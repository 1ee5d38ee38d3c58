// Which winter this is, and how its rescue stands.
import icons { Icon }
import ../rules/rescue { Rescue, full_hearts }
import ../weather { date }

fn what_is_next(rescue: Rescue, today: Int) -> Text {
  match rescue.outcome {
    some(:won(_)) => "Rescue won"
    some(_) => "Rescue lost"
    none if rescue.is_cub_out(today) => "Deadline: sunrise on {date(rescue.deadline_day())}"
    none => "Next cub: sunrise on {date(rescue.arrival_day())}"
  }
}

pub view Standing(winter: Int, rescue: Rescue?, today: Int) {
  <div class="standing">
    <strong>"Winter {winter}"</strong>
    if rescue is some(score) {
      <span class="hearts" role="img" aria-label={score.hearts.with_noun("heart", "hearts")}>
        for k in 0..full_hearts {
          <i class.lost={k >= score.hearts}><Icon name={icons.heart}/></i>
        }
      </span>
      <span>{what_is_next(score, today)}</span>
    } else {
      <span>"Free play"</span>
    }
  </div>
}
