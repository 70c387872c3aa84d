import ./sums { Corner, Corners }

// One row of a ground, with one mark on it.
fn marked(ground: u8, mark: u8) -> Kernel {
  Kernel.new(40, 1, List.filled_by(40, x => some(if x == 21 { mark } else { ground })), ground)
}

test "a plain background costs no taps" {
  weights: Weights = [[0, -50, 0, 0], [0; 4], [0; 4], [0; 4]]
  expect marked(200, 150).taps == [Tap { x: 20, y: 0, weights }]
}

test "a weight that's too large for one tap is split" {
  expect marked(0, 255).taps.map(tap => Int(tap.weights[0][1])) == [127, 127, 1]
  expect marked(255, 0).taps.map(tap => Int(tap.weights[0][1])) == [-128, -127]
}

test "a solid reference has four corners" {
  top = Corners { plus: Corner { x: 0, y: 0 }, minus: Corner { x: 40, y: 0 } }
  bottom = Corners { plus: Corner { x: 40, y: 1 }, minus: Corner { x: 0, y: 1 } }
  expect marked(0, 255).outline.pieces == [[top, bottom]]
}
