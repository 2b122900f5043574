import ../rules/solids { clean_cuts, cuts_from, horned }

test "however a fall is interrupted, everything comes to rest where the rug has it" (
  picks: List<u8>,
  frames: u8,
) {
  mesh = horned()
  var falling = Falling(Shed(mesh, Set()))
  for _ in 0..frames { falling.advance(Falling(Shed(mesh, clean_cuts())), 0.016) }

  shed = Shed(mesh, cuts_from(mesh, picks))
  for _ in 0..40 { falling.advance(Falling(shed), 0.1) }
  expect falling == Falling(shed)
  for face, triangle in shed.rug.triangles {
    for k in 0..3 {
      expect (falling.triangles(mesh)[face][k] - triangle[k]).length() < 1e-9
    }
  }
}
