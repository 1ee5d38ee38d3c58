// Each cell is lower than the one before it. Cell 5 has 300 of old snow under 120 of powder.
fn staircase() -> Snowpack {
  var pack = Snowpack(List.filled_by(cell_count, cell => -cell))
  pack.fall(5, Layer { grain: :old, day: 0, depth: 300 })
  pack.fall(5, Layer { grain: :powder, day: 1, depth: 120 })
  pack
}

fn depths(pack: Snowpack) -> List<Int> { pack.columns[4..9].map(column => column.depth) }

test "the wind can put down only what it picked up" {
  var pack = staircase()
  pack.scour(5, 50)
  pack.drift(7, 999, 2)
  expect depths(pack) == [0, 370, 0, 50, 0]
}

test "a released slab settles along its way down" {
  var pack = staircase()
  expect pack.release(5, 1, 6) == 0
  pack.settle(0, 20, 2)
  pack.forget_settled()
  pack.carry(0, 8)
  pack.settle(0, 999, 2)
  pack.forget_settled()
  expect depths(pack) == [0, 300, 20, 0, 100]
  expect pack.sliding.is_empty()
}

test "snow can't be sent uphill, or back to where it was" {
  var pack = staircase()
  expect pack.release(5, 1, 4) is none
  expect pack.release(5, 1, 6) == 0
  pack.carry(0, each(4, 5))
  pack.settle(0, 999, 2)
  expect depths(pack) == [0, 300, 120, 0, 0]
}

test "snow rolls on from a heap that would lift it above its bed" {
  var pack = staircase()
  expect pack.release(5, 1, 6) == 0
  pack.fall(6, Layer { grain: :debris, day: 1, depth: 281 })
  pack.settle(0, 20, 2)
  pack.settle(0, 1, 2)
  expect pack.columns[6].depth == 301 and pack.columns[6 + grid.width].depth == 1
}

test "snow runs off a heap that's over a meter high, onto its lowest neighbor" {
  (heap, landing) = each((1000, 6), (1001, 6 + grid.width))
  var pack = staircase()
  pack.fall(5, Layer { grain: :old, day: 1, depth: 2000 })
  pack.fall(5, Layer { grain: :powder, day: 1, depth: 50 })
  pack.fall(6, Layer { grain: :old, day: 0, depth: heap })
  expect pack.release(5, 3, 6) == 0
  pack.settle(0, 999, 2)
  expect pack.columns[landing].layers.last() == Layer { grain: :debris, day: 2, depth: 50 }
}
