// The wall of the open pit, from the surface down to the ground.
import ../avalanche { Forecast }
import ../rules/column { Layer }
import ../survey { Danger, Pit }
import ../weather { date }

fn centimeters(units: Int) -> Text { "{units / 10}.{units % 10} cm" }

fn verdict(danger: Danger, stomp: Forecast?) -> Text {
  if danger is :touchy(day) {
    warning = "Touchy! One step would crack the frost of {date(day)}."

    // That's warning enough of a slide from underfoot, but a stomp may do something else.
    worst = Forecast { frost_day: day, is_underfoot: true, would_slide: true }
    return if stomp is some(other) and other != worst {
      "{warning} {foretell(other)}"
    } else {
      warning
    }
  }

  crack = stomp else return "Solid. A stomp here would crack nothing."
  "{if crack.would_slide { "Danger!" } else { "Doubtful." }} {foretell(crack)}"
}

fn foretell(stomp: Forecast) -> Text {
  "A stomp would crack the frost of {date(stomp.frost_day)} {outcome(stomp.is_underfoot, stomp.would_slide)}."
}

table outcome(is_underfoot: Bool, would_slide: Bool) -> Str {
  true  | true  => "under the yeti, and snow would slide"
  true  | false => "under the yeti, but nothing would slide"
  false | true  => "nearby, and snow would slide, perhaps onto the yeti"
  false | false => "nearby, but nothing would slide"
}

expect verdict(:touchy(31), none) == "Touchy! One step would crack the frost of 1 Feb."

expect verdict(:touchy(31), Forecast { frost_day: 2, is_underfoot: true, would_slide: false })
  == "Touchy! One step would crack the frost of 1 Feb. A stomp would crack the frost of 3 Jan under the yeti, but nothing would slide."

// Whether this is a frost that the verdict names. Other snow may have the same date.
fn is_named(layer: Layer, danger: Danger, stomp: Forecast?) -> Bool {
  layer.grain == :frost and (danger == :touchy(layer.day) or stomp?.frost_day == layer.day)
}

pub view PitWall(pit: Pit, is_on_left: Bool) {
  var is_folded = false

  <section class="pit glass" class.left={is_on_left} aria-label="Snow pit">
    <div class="row">
      <h2>"{centimeters(pit.depth)} of snow"</h2>
      <button class="ghost small end" on.click={@is_folded = not @is_folded}>
        if @is_folded { "Show layers" } else { "Hide layers" }
      </button>
    </div>
    <p>{verdict(pit.danger, pit.stomp)}</p>
    <ol class.folded={@is_folded}>
      for band in pit.bands key band.top {
        <li
          class="grain-{band.layer.grain.name}"
          class.named={is_named(band.layer, pit.danger, pit.stomp)}
          style.flex-grow="{band.layer.depth}"
        >
          <i></i>
          <span>"{band.layer.grain.label} "</span>
          <small>"{date(band.layer.day)} "</small>
          <small>{centimeters(band.layer.depth)}</small>
        </li>
      }
    </ol>
  </section>
}
