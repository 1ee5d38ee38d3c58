// The buttons, their keys, and the help that explains them.
import icons { Icon }
import widgets/dialog
import widgets/shortcuts { Command }
import ../aiming
import ../input
import ../play

table Control | label: Str   | key: shortcuts.Keys | tip: Str {
  dig         | "Dig"        | "d"                 | "Dig a pit, to see the layers here and what a stomp would do."
  peek        | "Peek"       | "p"                 | "See the red and amber marks on the whole mountain without digging."
  stomp       | "Stomp"      | "s"                 | "Try to crack the weakest snow nearby. Dig first, to learn what would happen."
  throw       | "Throw"      | "t"                 | "Hit a slope with a snowball, as hard as a stomp with no rider. There are three a day."
  rest        | "Rest"       | "r"                 | "Wait for the next sunrise."
  new_winter  | "New winter" | "n"                 | "Start again on another mountain."
  help        | "Help"       | "?"                 | "Read how to play."
}

fn tip_of(control: Control, is_rescue: Bool) -> Str {
  match control {
    :peek if is_rescue =>
      "There's no peeking in a rescue: the yeti knows only what its pits have shown."
    :throw if is_rescue => "Hit a slope up to 40 cells away with a snowball, as hard as a stomp with no rider. There are three a day."
    :rest if is_rescue => "Wait for the next sunrise, or with no cub out, for the next cub."
    else => control.tip
  }
}

const commands =
  Control.all.map(control => Command { id: control, label: control.label, keys: control.key })

var listener = shortcuts.Listener()
var shows_help = false

pub fn press(event: KeyEvent) {
  if @listener.press(event, commands) is some(control) { use(control) }
}

fn use(control: Control) {
  match control {
    :dig => input.send(:order(:dig))
    :peek => input.send(:order(:peek))
    :stomp => input.send(:order(:stomp))
    :throw => input.toggle_aim()
    :rest => input.send(:order(:rest))
    :new_winter => play.next_winter()
    :help => @shows_help = true
  }
}

pub view Controls() {
  <div class="controls glass">
    <Tool control={:dig}><Icon name={icons.shovel}/></Tool>
    <Tool control={:stomp}><Icon name={icons.footprints}/></Tool>
    <Tool control={:throw} aria-pressed={aiming.is_on} disabled={not aiming.can_begin}>
      <Icon name={icons.crosshair}/>"{play.status.snowballs}"
    </Tool>
    // Unlike `disabled`, this lets the keyboard reach the tip that says why.
    <Tool
      control={:peek}
      aria-pressed={play.status.is_peeking}
      aria-disabled={play.rescue is not none}
    >
      <Icon name={icons.eye}/>
    </Tool>
    <Tool control={:rest}><Icon name={icons.moon}/></Tool>
    <Tool control={:new_winter}><Icon name={icons.mountain_snow}/></Tool>
    <Tool control={:help}><Icon name={icons.info}/></Tool>
  </div>
  if @shows_help { <Help/> }
}

view Tool(control: Control, children: view(), ...button) {
  <button
    class="ghost"
    aria-label={control.label}
    data-tip={tip_of(control, play.rescue is not none)}
    data-tip-keys={control.key.upper_ascii()}
    on.click={use(control)}
    ...
  >
    <span class="glyph">children()</span>
    {control.label}
  </button>
}

fn switch_kind() {
  play.start_afresh(if play.rescue is none { :rescue } else { :free })
  @shows_help = false
}

view Help() {
  <dialog.Dialog aria-label="How to play" on.close={@shows_help = false}>
    <h2>"How to play"</h2>
    <p>
      "Tap the snow or hold the arrow keys to lead the yeti. Scroll or pinch to zoom, and drag to look around."
    </p>
    <p>
      "After Throw, tap a slope, or move the crosshair with the arrow keys and press Enter. "
      "Escape or Throw again keeps the snowball."
    </p>
    <p>
      "Cold, clear nights leave glittering frost, and storms bury it. One footstep can crack it "
      "weeks later. Wind strips the ridges and loads the gullies, so rock is the safest footing."
    </p>
    <p>
      "Dig a pit to see the layers, and what a stomp there would do. Around it, red stripes mark "
      "frost that's too weak for a footstep, and amber dots mark frost that's too weak for a stomp. "
      "Unmarked snow can break too, since a stomp cracks the weakest snow nearby, and cracks spread."
    </p>
    <p>
      "A cub climbs on when the yeti comes near, and rides until it's home or the yeti is swept away. "
      "Each rider makes the yeti heavier. A footstep presses like 12.5 cm of snow and a stomp like 22 cm, "
      "and each rider adds 3 cm to both, so your own tracks may not bear you back. The pit and the marks "
      "count whoever is riding now. A snowball hits no harder."
    </p>
    <p>
      "In a rescue, a cub turns up at sunrise on 10, 14 and 18 Feb, and each must be home before "
      "sunrise four days later. With no cub out, Rest lasts until the next. The yeti loses one of its "
      "three hearts each time it's swept away, but no slide can catch it within seven cells of the cave "
      "or of the trailhead, where it starts. There's no peeking, and a snowball flies 40 cells at most."
    </p>
    <p>
      "The third cub home wins. The third tumble loses, and so does a cub that's late. A winter's best "
      "win has the most hearts, and then the fewest hours that the cubs were out. Free play has all "
      "three cubs at once, and can't be lost."
    </p>
    <shortcuts.Sheet commands={commands}/>
    <div class="row help-buttons">
      <button class="primary" on.click={@shows_help = false}>"Got it"</button>
      <button on.click={switch_kind()}>
        if play.rescue is none { "Restart as a rescue" } else { "Restart in free play" }
      </button>
    </div>
  </dialog.Dialog>
}
