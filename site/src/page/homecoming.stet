// The end of a journey in free play, which the player can close in order to stay on the mountain.
import widgets/dialog
import ../play

pub view Homecoming(tumbles: Int) {
  <dialog.Dialog aria-label="Everyone is home" on.close={play.close_homecoming()}>
    <h2>"Everyone is home"</h2>
    <p>
      if tumbles == 0 {
        "You read the snow well, and the slope never caught you."
      } else {
        "It only took {tumbles.with_noun("tumble", "tumbles")} down the mountain."
      }
    </p>
    <div class="row">
      <button class="primary" on.click={play.next_winter()}>"Next winter"</button>
      <button on.click={play.close_homecoming()}>"Stay and play"</button>
    </div>
  </dialog.Dialog>
}
