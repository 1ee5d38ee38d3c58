// The game's events, in words.
import widgets/toasts
import ../event { Event }
import ../terrain { cell_meters }
import ../weather { date }

const toasts_at_once = 3
const reading_time = 1.5s

// When each of the latest pieces was shown, with the oldest first.
var shown_at: List<MonotonicTime> = []

// A fourth toast replaces the oldest, so it waits until there has been time to read that one.
pub action tell(text: Text) {
  queue if running

  if @shown_at.size == toasts_at_once {
    age = Clock.monotonic() - @shown_at.remove(0)
    if age < reading_time { await sleep(reading_time - age) }
  }

  toasts.show(text)
  @shown_at.push(Clock.monotonic())
}

pub fn headline(event: Event) -> Text? {
  match event {
    :avalanche(day, units) => "Avalanche! The frost of {date(day)} let go of {cubic_meters(units).with_commas()} m³ of snow."
    :whumpf(day) => "Whumpf! The frost of {date(day)} collapsed, but it's too flat there to slide."
    :small_crack(day) => "The frost of {date(day)} cracked a little, and nothing slid."
    :held => "The snow holds."
    :swept_away => "The yeti is swept away!"
    :blow(_, _) => none
  }
}

fn cubic_meters(units: Int) -> Int { units * cell_meters * cell_meters / 1000 }

expect headline(:avalanche(4, 300_000))
  == "Avalanche! The frost of 5 Jan let go of 1,200 m³ of snow."
