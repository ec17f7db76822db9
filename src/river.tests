fn generated(seed: Int) -> River {
  var rng = random.new(seed)
  River.generate(edit rng)
}

test "a seed always gives the same river, and another seed a different one" {
  expect generated(1) == generated(1) and generated(1) != generated(2)
}

test "every river has rocks, a sandbar and narrows" (seed: Int) {
  river = generated(seed)
  expect river.rows.any(row => row.cells.has(:rock))
  expect river.rows.any(row => row.cells.has(:sand))
  expect river.rows.any(row => row.width() <= 13)
}

test "both banks run unbroken from the dam to the boom" (seed: Int) {
  river = generated(seed)
  for y in 1..river.rows.size {
    for side in Side.all {
      shore = river.rows[y].shore(side)
      expect river.contains(Cell { x: shore, y }) and river.terrain(shore, y) == :bank
      expect (shore - river.rows[y - 1].shore(side)).abs() <= 1
    }
  }

  for y in [0, river.boom_row()] { expect not river.rows[y].cells.has(:water) }
}
