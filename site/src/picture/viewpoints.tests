import ../dragons/clutch { Dragon }
import ../player { brow, horn_tip }
import ../rules/shed { Shed }
import ../rules/solids { seam_between }
import ./falling { Falling }
import ./picking { seam_under }
import ./scene { Scene }

test "every seam of every dragon can be seen and clicked from the viewpoint that's found for it" {
  set_time_limit(120s)
  mesh = each(Dragon.all).body().mesh
  shed = Shed(mesh, Set())
  for number, seam in mesh.seams {
    lens = viewpoint_for(mesh, number, Camera {}).lens(subject_of(mesh), vec2(750.0, 650.0))
    middle = lens.project(mesh.corners[seam.from].mix(mesh.corners[seam.to], 0.5))
    expect seam_under(mesh, Scene(mesh, shed, Falling(shed), lens).raised, middle) == number
  }
}

test "a seam on Pip's horn is brought onto the canvas when the picture is zoomed in" {
  mesh = Dragon.pip.body().mesh
  camera = viewpoint_for(mesh, seam_between(mesh, brow, horn_tip), Camera { zoom: 2.5 })
  ring = camera.lens(subject_of(mesh), vec2(750.0, 650.0))
    .project(mesh.corners[brow].mix(mesh.corners[horn_tip], 0.5))
  expect 0.0 < ring.x < 750.0 and 0.0 < ring.y < 650.0
}
