import ../rules/helpers { at, names, nook }

test "a diagonal from middle to middle crosses no square beside it" {
  expect names(squares_crossed(nook(), middle(at("F6")), middle(at("D4")))) == "D4 E5 F6"
}

type Units = Int where -60 <= it <= 340

test "the squares that a line crosses are those that a walk along it finds" (
  x: Units,
  y: Units,
  to_x: Units,
  to_y: Units,
) {
  hill = nook()
  (from, to) = (Point { x: F64(x), y: F64(y) }, Point { x: F64(to_x), y: F64(to_y) })
  walk = List.filled_by(501, step => {
    share = F64(step) / 500.0
    Point { x: from.x + (to.x - from.x) * share, y: from.y + (to.y - from.y) * share }
  })

  crossed = squares_crossed(hill, from, to)
  for square in hill.ground.keys() {
    center = middle(square)
    distances = walk.map(it => max((it.x - center.x).abs(), (it.y - center.y).abs()))
    if distances.any(it => it < 18.9) { expect crossed.has(square) }
    if distances.all(it => it > 20.5) { expect not crossed.has(square) }
  }
}
