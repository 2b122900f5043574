import ../dragons/clutch { Dragon }
import ../rules/shed { Shed }
import ./falling { Falling }
import ./picking { seam_under }
import ./scene { Scene }

test "every seam of every dragon can be seen and clicked from the viewpoint that's found for it" {
  set_time_limit(120s)
  mesh = each(Dragon.all).body().mesh
  shed = Shed(mesh, Set())
  for number, seam in mesh.seams {
    lens = viewpoint_for(mesh, number, Camera {}).lens(subject_of(mesh), vec2(750.0, 650.0))
    middle = lens.project(mesh.corners[seam.from].mix(mesh.corners[seam.to], 0.5))
    expect seam_under(mesh, Scene(mesh, shed, Falling(shed), lens).raised, middle) == number
  }
}
