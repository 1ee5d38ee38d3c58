// The end of a journey, which the player can close in order to stay on the mountain.
import widgets/dialog
import ../play

// Cubs who all get home in a rescue have its dialog instead, so this one never opens for them.
pub view Homecoming(tumbles: Int) {
  var is_open = play.status.rescue is none

  if @is_open {
    <dialog.Dialog aria-label="Everyone is home" on.close={@is_open = false}>
      <h2>"Everyone is home"</h2>
      <p>
        if tumbles == 0 {
          "You read the snow well, and the slope never caught you."
        } else {
          "It only took {tumbles.with_noun("tumble", "tumbles")} down the mountain."
        }
      </p>
      <div class="row">
        <button class="primary" on.click={play.next_winter()}>"Next winter"</button>
        <button on.click={@is_open = false}>"Stay and play"</button>
      </div>
    </dialog.Dialog>
  }
}
