// The line under the title, which tells the player what to do next.
import ../family { cub_count }
import ../play { Status }
import ../rules/rescue { Rescue }

type Situation =
  | aiming_in_ring
  | aiming_anywhere
  | watching_weather
  | cub_out
  | between_cubs
  | cubs_stranded
  | all_fetched
  | lost_between_cubs
  | all_home

// The first that fits is the one. The last four are for free play, and for behind the dialog of a
// rescue that has ended.
fn situation(status: Status, rescue: Rescue?, is_aiming: Bool) -> Situation {
  if is_aiming {
    return if rescue is none { :aiming_anywhere } else { :aiming_in_ring }
  }

  if status.is_rushing { return :watching_weather }
  if rescue is some(score) and score.outcome is none {
    return if status.cubs_stranded + status.cubs_riding > 0 { :cub_out } else { :between_cubs }
  }

  if status.cubs_stranded > 0 { return :cubs_stranded }
  if status.cubs_riding > 0 { return :all_fetched }
  if status.cubs_home < cub_count { :lost_between_cubs } else { :all_home }
}

// A phone has room for only two lines, so the advice to a laden yeti is briefer.
pub fn words(status: Status, rescue: Rescue?, is_aiming: Bool) -> Text {
  is_laden = status.cubs_riding > 0
  stranded = status.cubs_stranded.with_noun("stranded cub", "stranded cubs")
  advice: Text = match situation(status, rescue, is_aiming) {
    :aiming_in_ring if is_laden =>
      "Tap within the ring, or use the arrow keys: Enter throws, Escape cancels."
    :aiming_in_ring =>
      "Tap a slope within the ring, or aim with the arrow keys: Enter throws, Escape cancels."
    :aiming_anywhere if is_laden =>
      "Tap a slope, or use the arrow keys: Enter throws, Escape cancels."
    :aiming_anywhere => "Tap the slope that the snowball should hit. Or aim with the arrow keys: Enter throws, Escape cancels."
    :watching_weather =>
      "Six weeks of weather are piling up. Watch where the frost glitters, or tap to set out."
    :cub_out if is_laden =>
      "Now carry the cub home in time. No slide can catch the yeti by the cave."
    :cub_out =>
      "Tap the snow to fetch the cub in time. Slides cost hearts, so dig before you cross a gully."
    :between_cubs =>
      "The cub is safe. Rest until the next one comes. No slide can catch the yeti by the cave."
    :cubs_stranded if is_laden =>
      "Lead it to the cave, or to {stranded}. Dig before you cross a gully."
    :cubs_stranded => "Tap the snow to lead the yeti to {stranded}. Dig before you cross a gully."
    :all_fetched if status.cubs_riding == 1 => "Now carry the cub home to the cave."
    :all_fetched => "Now carry the cubs home to the cave."
    // This is no step of the game. It shows only behind the dialog of a rescue that's lost.
    :lost_between_cubs => "Now lead the cubs home to the cave."
    :all_home => "The cubs are safe, and the mountain is yours."
  }

  if is_laden { "The yeti is heavier. {advice}" } else { advice }
}
