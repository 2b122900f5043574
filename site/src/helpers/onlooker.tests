// Where things are on the page's four pictures, worked out from outside the page.
import test_tabs { BoundingBox, BrowserTab, css }
import vectors { vec2 }
import extra/gestures { Placement }
import ../dragons/clutch { Dragon }
import ../dragons/sheds { pattern_of }
import ../picture/camera { Camera, Subject }
import ../picture/chart { Chart }
import ../picture/falling { Falling }
import ../picture/plan { Plan }
import ../picture/scene { Scene, subject_in, subject_of }
import ../picture/sheet { Sheet }
import ../picture/viewpoints { Overlay, viewpoint_for }
import ../rules/flat { Box2, Point2 }
import ../rules/mesh { Mesh, Point3 }
import ../rules/shed { Shed }
import ./opening { saved_cuts }

// Where a spot of the window is on a picture.
pub fn spot_on(tab: BrowserTab, picture: Str, x: F64, y: F64) -> Point2 {
  box = tab.bounding_box(css(picture))
  vec2(x - box.x, y - box.y)
}

// Where the middle of some of a dragon's corners is on the stage.
pub fn pixel_of(
  tab: BrowserTab,
  corners: [Size],
  camera: Camera = Camera {},
  dragon: Dragon = :pip,
) -> Point2 {
  mesh = dragon.body().mesh
  var sum = Point3.zero()
  for corner in corners { sum += mesh.corners[corner] }
  box = tab.bounding_box(css("#stage"))
  camera.lens(subject_of(mesh), vec2(box.width, box.height)).project(sum / F64(corners.size))
}

// Follows the stage's camera from outside the page. Boxes are measured from the stage's corner.
pub data Onlooker {
  mesh: Mesh,
  shed: Shed,
  size: Point2,
  controls: List<BoundingBox>,
  camera: Camera = Camera {},
}

pub fn Onlooker.new(tab: BrowserTab, dragon: Dragon) -> Onlooker {
  (mesh, stage) = (dragon.body().mesh, tab.bounding_box(css("#stage")))
  Onlooker {
    mesh,
    shed: Shed(mesh, saved_cuts(tab, dragon: dragon), guide: dragon.guide()),
    size: vec2(stage.width.round(), stage.height.round()),
    controls: tab.bounding_boxes(css("button, input, label, .fold"))
      .map(box => BoundingBox { ..box, x: box.x - stage.x, y: box.y - stage.y }),
  }
}

fn Onlooker.subject(self) -> Subject { subject_in(@mesh, @shed, Falling(@shed).landing, 0.0) }

pub fn Onlooker.scene(self) -> Scene {
  Scene(@mesh, @shed, Falling(@shed), @camera.lens(@subject(), @size))
}

// Turns as the game does for a seam, and returns the middle of its ring.
pub fn Onlooker.turn_to(edit self, number: Size) -> Point2 {
  subject = @subject()
  controls = @controls.map(box => Box2 {
    low: vec2(box.x, box.y),
    high: vec2(box.x + box.width, box.y + box.height),
  })

  @camera =
    viewpoint_for(@mesh, number, @camera, overlay: Overlay { size: @size, subject, controls })
  (lens, seam) = (@camera.lens(subject, @size), @mesh.seams[number])
  lens.project(@mesh.corners[seam.from]).mix(lens.project(@mesh.corners[seam.to]), 0.5)
}

// The controls that touch a ring with this middle.
pub fn Onlooker.covering(self, ring: Point2) -> List<BoundingBox> {
  box = BoundingBox { x: ring.x - 18.0, y: ring.y - 18.0, width: 36.0, height: 36.0 }
  @controls.filter(control => control.overlaps(box))
}

// The rug as it comes to rest on the small canvas.
pub fn plan_in(tab: BrowserTab, dragon: Dragon = :pip) -> Plan {
  mesh = dragon.body().mesh
  shed = Shed(mesh, saved_cuts(tab, dragon: dragon), guide: dragon.guide())
  box = tab.bounding_box(css("#rug"))
  Plan(mesh, shed, Falling(shed), vec2(box.width, box.height), Placement {})
}

// The walkthrough's pattern, on one sheet.
pub fn chart_in(tab: BrowserTab, dragon: Dragon) -> Chart {
  mesh = dragon.body().mesh
  pattern = pattern_of(dragon, saved_cuts(tab, dragon: dragon))
  box = tab.bounding_box(css("#chart"))
  Chart(mesh, Sheet(mesh, pattern, 1), vec2(box.width, box.height))
}

pub fn portrait_size(tab: BrowserTab) -> Point2 {
  box = tab.bounding_box(css("#portrait"))
  vec2(box.width.round(), box.height.round())
}
