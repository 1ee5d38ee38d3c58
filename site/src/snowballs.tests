import random
import ./terrain { draw_spot }

test "any throw in a rescue lands on its line, at its aim or at forty cells" {
  var rng = random.new(1)
  for _ in 0..20_000 {
    from = draw_spot(edit rng)
    aim = draw_spot(edit rng)
    landing = within_reach(from, aim)
    (flown, rest) = ((landing - from).length(), (aim - landing).length())
    expect flown <= 40 and (landing == aim or flown > 39.999)
    expect flown + rest < (aim - from).length() + 0.001
  }
}
