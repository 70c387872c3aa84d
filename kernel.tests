import ./picture { Picture }

// One row of a ground, with one mark on it.
fn marked_tile(ground: u8, mark: u8) -> Tile {
  var grays = List.filled(40, ground)
  grays[21] = mark
  Kernel.new(Reference.new(Picture.new(40, 1, grays, :gray)), 200).tiles[0]
}

test "a plain background costs no taps" {
  expect marked_tile(200, 150).taps == [Tap { offset: 20, weights: [0, -50, 0, 0] }]
}

test "a weight that's too large for one tap is split" {
  expect marked_tile(0, 255).taps.map(tap => Int(tap.weights[1])) == [127, 127, 1]
  expect marked_tile(255, 0).taps.map(tap => Int(tap.weights[1])) == [-128, -127]
}

test "a solid reference has four corners" {
  expect marked_tile(0, 255).corners
    == [Corners { plus: 0, minus: 40 }, Corners { plus: 240, minus: 200 }]
}
