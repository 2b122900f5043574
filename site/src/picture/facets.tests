import vectors { vec2, vec3 }
import ./camera { Camera, Subject }

test "a long face that reaches far back is still painted over the one that its tip hides" {
  lens = Camera { yaw: 0.0, pitch: 0.0 }.lens(
    Subject { center: vec3(0.0, 0.0, 0.0), radius: 10.0 },
    vec2(400.0, 400.0),
  )
  head = [vec3(-1.0, -1.0, 0.0), vec3(1.0, -1.0, 0.0), vec3(0.0, 1.0, 0.0)]
  wing = [vec3(0.0, 0.0, 3.0), vec3(9.0, -2.0, -9.0), vec3(9.0, 2.0, -9.0)]
  facets =
    [project(lens, 0, :outside, head), project(lens, 1, :outside, wing)].filter_map(facet => facet)
  given = each(facets, facets.reversed())
  expect back_to_front(lens, given).map(facet => facet.face) == [0, 1]
}
