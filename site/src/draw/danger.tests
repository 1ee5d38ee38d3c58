import random
import ../game { put_riders, put_yeti, after_first_slides }
import ../terrain { draw_spot }

test "in a rescue, the map never knows a cell that's out of reach of every unfilled pit" {
  set_time_limit(5m)
  var game = Game(1, :rescue), ratings = Ratings {}, rng = random.new(1), known = List<Int>()
  for _ in 0..10 {
    put_yeti(edit game, draw_spot(edit rng))
    game.obey(:dig)
    game.obey(:peek)
    game.obey(:rest)
    for _ in 0..30 {
      for _ in 0..3 { game.step(1.0 / 60.0) }
      ratings.sweep(game, 3.0 / 60.0)
      for cell, rating in ratings.cells {
        expect rating == 0
          or game.survey.pits.any(pit => (terrain.spot_of(cell) - pit).length() <= 26)
      }

      known.push(ratings.cells.count(rating => rating != 0))
    }
  }

  // A storm came, and filled in some pits.
  expect known.find_where(count => count > 1000) is some(dug) and known[dug..].has(0)
}

test "within half a second of a cub's climbing on or off, the marks are for the new weight" {
  var game = after_first_slides(), ratings = Ratings {}
  game.obey(:peek)
  for (riders, footstep, stomp) in [(0, 125, 220), (2, 185, 280), (0, 125, 220)] {
    put_riders(edit game, [0, 1][..riders])
    for _ in 0..31 { ratings.sweep(game, 1.0 / 60.0) }
    for cell, rating in ratings.cells {
      margin = game.mountain.weakest(cell)?.margin() else 9999
      mark = Rgba.from_bytes(rating)
      expect (mark.r > 0.5) == (margin < footstep) and (mark.g > 0.5) == (margin < stomp)
    }
  }
}
