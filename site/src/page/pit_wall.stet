// The wall of the open pit, from the surface down to the ground.
import ../game { Danger, Pit }
import ../weather { date }

fn centimeters(units: Int) -> Text { "{units / 10}.{units % 10} cm" }

fn verdict(danger: Danger) -> Text {
  match danger {
    :solid => "Solid. Not even a stomp would crack this spot."
    :doubtful(day) => "Doubtful. A stomp would crack the frost of {date(day)}."
    :touchy(day) => "Touchy! One step would crack the frost of {date(day)}."
  }
}

expect verdict(:touchy(31)) == "Touchy! One step would crack the frost of 1 Feb."

pub view PitWall(pit: Pit, is_on_left: Bool) {
  var is_folded = false

  <section class="pit glass" class.left={is_on_left} aria-label="Snow pit">
    <div class="row">
      <h2>"{centimeters(pit.depth)} of snow"</h2>
      <button class="ghost small end" on.click={@is_folded = not @is_folded}>
        if @is_folded { "Show layers" } else { "Hide layers" }
      </button>
    </div>
    <p>{verdict(pit.danger)}</p>
    <ol class.folded={@is_folded}>
      for band in pit.bands key band.top {
        <li class="grain-{band.layer.grain.name}" style.flex-grow="{band.layer.depth}">
          <i></i>
          <span>"{band.layer.grain.label} "</span>
          <small>"{date(band.layer.day)} "</small>
          <small>{centimeters(band.layer.depth)}</small>
        </li>
      }
    </ol>
  </section>
}
