import random
import ../dragons/clutch { Dragon }
import ../helpers/landmarks { brow, cheek, horn_tip }
import ../rules/shed { Shed }
import ../rules/solids { seam_between }
import ./falling { Falling }
import ./picking { seam_under }
import ./scene { Scene }

// Whether no face hides the seam's middle, and one of its own two faces is shown.
pub fn is_in_sight(mesh: Mesh, number: Size, camera: Camera) -> Bool {
  clarity(mesh, mesh.seams[number], camera) > 0.0
}

test "every seam of every dragon can be seen and clicked from the viewpoint that's found for it" {
  set_time_limit(120s)
  mesh = each(Dragon.all).body().mesh
  shed = Shed(mesh, Set())
  for number, seam in mesh.seams {
    lens = viewpoint_for(mesh, number, Camera {}).lens(subject_of(mesh), vec2(750.0, 650.0))
    middle = lens.project(mesh.corners[seam.from].mix(mesh.corners[seam.to], 0.5))
    expect seam_under(mesh, Scene(mesh, shed, Falling(shed), lens).raised, middle) == number
  }
}

test "a seam on Pip's horn is brought onto the canvas when the picture is zoomed in" {
  mesh = Dragon.pip.body().mesh
  camera = viewpoint_for(mesh, seam_between(mesh, brow, horn_tip), Camera { zoom: 2.5 })
  ring = camera.lens(subject_of(mesh), vec2(750.0, 650.0))
    .project(mesh.corners[brow].mix(mesh.corners[horn_tip], 0.5))
  expect 0.0 < ring.x < 750.0 and 0.0 < ring.y < 650.0
}

test "a zoomed picture stays as it is for a seam that's in plain view" {
  (mesh, zoomed) = (Dragon.pip.body().mesh, Camera { zoom: 1.3 })
  expect viewpoint_for(mesh, seam_between(mesh, brow, cheek), zoomed) == zoomed
}

test "however the dragon is turned and zoomed, a seam's whole ring is brought into view" {
  set_time_limit(120s)
  mesh = each(Dragon.all).body().mesh
  (shed, size) = (Shed(mesh, Set()), each(vec2(750.0, 650.0), vec2(360.0, 420.0)))
  var rng = random.new(each(0..3))
  for number, seam in mesh.seams {
    start =
      Camera {}.dragged(700.0 * rng.float(), 400.0 * rng.float() - 200.0).zoomed(3.0 * rng.float())
    lens = viewpoint_for(mesh, number, start).lens(subject_of(mesh), size)
    ring = lens.project(mesh.corners[seam.from]).mix(lens.project(mesh.corners[seam.to]), 0.5)
    expect 18.0 < ring.x < size.x - 18.0 and 18.0 < ring.y < size.y - 18.0

    // A ring is painted only on a face that's shown.
    shown = Scene(mesh, shed, Falling(shed), lens).raised.map(facet => facet.face)
    expect shown.has(seam.left.face) or shown.has(seam.right.face)
  }
}
