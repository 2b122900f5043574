import random
import ../dragons/clutch { Dragon }

test "from any camera, each seam is brought into plain view, with the whole dragon filling the canvas" {
  set_time_limit(120s)
  mesh = each(Dragon.all).body().mesh
  size = each(vec2(370.0, 255.0), vec2(550.0, 580.0))
  var rng = random.new(each(0..3))
  for number in 0..mesh.seams.size {
    start =
      Camera {}.dragged(700.0 * rng.float(), 400.0 * rng.float() - 200.0).zoomed(3.0 * rng.float())
    portrait = Portrait(mesh, whole_view(mesh, number, start, size), size)
    (from, to) = portrait.ends_of(mesh, number)
    expect seam_under(mesh, portrait.facets, from.mix(to, 0.5)) == number
    expect (to - from).length() > 5.0

    gaps = mesh.corners.flat_map(corner => {
      pixel = portrait.lens.project(corner)
      [pixel.x, pixel.y, size.x - pixel.x, size.y - pixel.y]
    })

    expect gaps.min() is some(least) and least.is_near(18.0, 0.01)
  }
}
