// The game's events, in words.
import ../game { Event }
import ../terrain { cell_meters }
import ../weather { date }

pub fn headline(event: Event) -> Text? {
  match event {
    :avalanche(day, units) => "Avalanche! The frost of {date(day)} let go of {cubic_meters(units).with_commas()} m³ of snow."
    :whumpf(day) => "Whumpf! The frost of {date(day)} collapsed, but it's too flat there to slide."
    :small_crack(day) => "The frost of {date(day)} cracked a little, and nothing slid."
    :held => "The snow holds."
    :swept_away => "The yeti is swept away!"
    :footstep(_) | :thump(_, _) => none
  }
}

fn cubic_meters(units: Int) -> Int { units * cell_meters * cell_meters / 1000 }

expect headline(:avalanche(4, 300_000))
  == "Avalanche! The frost of 5 Jan let go of 1,200 m³ of snow."
