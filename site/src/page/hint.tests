// Every hint, word for word. page_tests/hint.tests follows them through real games.

type Play = free | rescue | lost_rescue

fn hint_in(kind: Play, stranded: Int, riding: Int, home: Int, is_aiming: Bool) -> Text {
  var score = Rescue()
  if kind == :lost_rescue {
    for _ in 0..3 { score.lose_heart() }
  }

  status = Status {
    is_rushing: false,
    cubs_stranded: stranded,
    cubs_riding: riding,
    cubs_home: home,
  }

  words(status, if kind == :free { none } else { score }, is_aiming)
}

test hint_in {
  :rescue, 1, 0, 0, false      => "Tap the snow to fetch the cub in time. Slides cost hearts, so dig before you cross a gully."
  :rescue, 0, 1, 0, false      => "The yeti is heavier. Now carry the cub home in time. No slide can catch the yeti by the cave."
  :rescue, 0, 0, 1, false      => "The cub is safe. Rest until the next one comes. No slide can catch the yeti by the cave."
  :rescue, 1, 0, 0, true       => "Tap a slope within the ring, or aim with the arrow keys: Enter throws, Escape cancels."
  :rescue, 0, 1, 0, true       => "The yeti is heavier. Tap within the ring, or use the arrow keys: Enter throws, Escape cancels."
  :lost_rescue, 1, 0, 1, false => "Tap the snow to lead the yeti to 1 stranded cub. Dig before you cross a gully."
  :lost_rescue, 0, 1, 1, false => "The yeti is heavier. Now carry the cub home to the cave."
  :lost_rescue, 0, 0, 1, false => "Now lead the cubs home to the cave."
  :free, 3, 0, 0, false        => "Tap the snow to lead the yeti to 3 stranded cubs. Dig before you cross a gully."
  :free, 1, 2, 0, false        => "The yeti is heavier. Lead it to the cave, or to 1 stranded cub. Dig before you cross a gully."
  :free, 0, 2, 1, false        => "The yeti is heavier. Now carry the cubs home to the cave."
  :free, 0, 0, 3, false        => "The cubs are safe, and the mountain is yours."
  :free, 3, 0, 0, true         => "Tap the slope that the snowball should hit. Or aim with the arrow keys: Enter throws, Escape cancels."
  :free, 2, 1, 0, true         => "The yeti is heavier. Tap a slope, or use the arrow keys: Enter throws, Escape cancels."
}

test "while the first weeks pile up, the hint says so in both kinds of play, except while aiming" {
  (status, kind) = (Status { is_rushing: true }, each(some(Rescue()), none))
  expect words(status, kind, false)
    == "Six weeks of weather are piling up. Watch where the frost glitters, or tap to set out."
  expect words(status, kind, true).ends_with("Enter throws, Escape cancels.")
}
