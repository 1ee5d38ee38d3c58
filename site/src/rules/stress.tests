import ./column { Grain, Layer }

fn frost_under(grain: Grain, depth: Int) -> Column {
  var stack = Column()
  stack.lay(Layer { grain: :old, day: 0, depth: 200 })
  stack.lay(Layer { grain: :frost, day: 5, depth: 20 })
  stack.lay(Layer { grain, day: 6, depth })
  stack
}

fn margin_of(stack: Column, steepness: Int = 70, today: Int = 10) -> Int {
  weaknesses(stack, steepness, today)[0].margin()
}

test "buried frost bears the snow above it, and not the snow below" {
  expect weaknesses(frost_under(:powder, 400), 70, 10)
    == [Weakness { level: 1, day: 5, cover: 400, load: 280, strength: 426 }]
}

test "frost under a dusting isn't a weakness yet" {
  expect weaknesses(frost_under(:powder, thinnest_slab - 1), 70, 10).is_empty()
}

test "more snow makes frost touchier, and gentle ground, time and debris make it safer" {
  usual = margin_of(frost_under(:powder, 400))
  expect margin_of(frost_under(:powder, 800)) < usual
  expect margin_of(frost_under(:powder, 400), steepness: 30) > usual
  expect margin_of(frost_under(:powder, 400), today: 30) > usual
  expect margin_of(frost_under(:debris, 400)) > usual
}

test "each frost is shielded only by the hard snow above it, and cliffs pull no harder than 80%" {
  var stack = Column()
  stack.lay(Layer { grain: :crust, day: 0, depth: 50 })
  stack.lay(Layer { grain: :frost, day: 2, depth: 30 })
  stack.lay(Layer { grain: :crust, day: 3, depth: 40 })
  stack.lay(Layer { grain: :frost, day: 5, depth: 10 })
  stack.lay(Layer { grain: :debris, day: 6, depth: 100 })
  stack.lay(Layer { grain: :slab, day: 7, depth: 100 })
  expect weaknesses(stack, each(80, 150), 10) == [
    Weakness { level: 3, day: 5, cover: 200, load: 160, strength: 250 + 20 + 128 + 100 - 50 },
    Weakness { level: 1, day: 2, cover: 250, load: 200, strength: 250 + 32 + 160 + 180 - 150 },
  ]
}
