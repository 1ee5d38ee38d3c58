// What the wall of a pit shows.
import ./column { Column, Layer }

// `top` is how far below the surface the layer begins.
pub data Band { layer: Layer, top: Int }

// The bands run from the surface down.
pub fn dig(column: Column) -> List<Band> {
  // Every layer is shown as it is, once, and in order.
  claim result.size == column.layers.size
  claim every k in 0..result.size { result[k].layer == column.layers[result.size - 1 - k] }

  // The bands reach from the surface to the ground, with no gap in which a layer could hide.
  claim if result.first() is some(first) { first.top == 0 }
  claim every k in 1..result.size {
    result[k].top == result[k - 1].top + result[k - 1].layer.depth
  }

  claim if result.last() is some(last) { last.top + last.layer.depth == column.depth }

  var bands = List<Band>(), top = 0
  for layer in reverse column.layers {
    invariant top + column.layers[..column.layers.size - bands.size].sum(below => below.depth)
      == column.depth

    bands.push(Band { layer, top })
    top += layer.depth
  }

  bands
}

expect dig(Column()).is_empty()

test "a pit shows the newest snow first" {
  var column = Column()
  column.lay(Layer { grain: :old, day: 0, depth: 300 })
  column.lay(Layer { grain: :frost, day: 2, depth: 20 })
  column.lay(Layer { grain: :slab, day: 3, depth: 150 })
  expect dig(column).map(band => (band.layer.grain, band.top))
    == [(:slab, 0), (:frost, 150), (:old, 170)]
}
