import ./solids { wedge }

test "a 3-4-5 face is laid along a heading by any of its sides" {
  face = wedge().points_of(0)
  north = Heading(vec2(10.0, 20.0), vec2(10.0, 27.0))
  expect is_near(lay(face, 0, north), [vec2(10.0, 20.0), vec2(10.0, 24.0), vec2(7.0, 20.0)])
  expect is_near(lay(face, 1, north), [vec2(7.6, 23.2), vec2(10.0, 20.0), vec2(10.0, 25.0)])
  expect is_near(lay(face, 2, north), [vec2(10.0, 23.0), vec2(6.0, 23.0), vec2(10.0, 20.0)])
}

fn is_near(a: Triangle, b: Triangle) -> Bool {
  every k in 0..3 { (a[k] - b[k]).length() < 1e-9 }
}

test "two triangles that are offset by half share a quarter of one" {
  one = [vec2(0.0, 0.0), vec2(4.0, 0.0), vec2(0.0, 4.0)]
  expect area_of(common_part(one, [vec2(2.0, 0.0), vec2(6.0, 0.0), vec2(2.0, 4.0)])) == 2.0
  expect common_part(one, [vec2(5.0, 0.0), vec2(9.0, 0.0), vec2(5.0, 4.0)]).is_empty()
}

expect incircle([vec2(0.0, 0.0), vec2(3.0, 0.0), vec2(0.0, 4.0)]) == (vec2(1.0, 1.0), 1.0)
