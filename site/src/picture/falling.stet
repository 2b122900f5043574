// How far each face has got on its way down to the floor, or back up.
import math { pi, tau }
import extra/space { angle_of, direction }
import ../rules/flat { Heading, Point2, Triangle, lay }
import ../rules/mesh { Mesh }
import ../rules/shed { Shed }

const seconds_to_fall = 1.2
const seconds_to_rise = 0.5
const seconds_to_land = 1.6

// When many faces come free at once, each waits this share of a fall longer than the one before.
const stagger = 0.022

// A face's progress is 0 on the body and 1 on the floor, and is negative while it waits to go. Its
// place on the floor trails behind the rug's, so that it slides when a new cut moves it.
data Flake { progress: F64, at: Point2, angle: F64 }

pub type Falling {
  flakes: List<Flake>,
  // The dragon hovers while it sheds. This goes from 0 to 1 as it comes down on a finished rug.
  pub readonly landing: F64,
}

// Everything at rest, where this shed puts it.
pub fn Falling.new(shed: Shed) -> Falling {
  flakes = List.filled_by(shed.is_freed.size, face => {
    [first, second, _] = shed.rug.triangles[face]
    Flake {
      progress: if shed.is_freed[face] { 1.0 } else { 0.0 },
      at: first,
      angle: angle_of(second - first),
    }
  })

  Falling { flakes, landing: if shed.stage() == :clean { 1.0 } else { 0.0 } }
}

pub fn Falling.progress(self, face: Size) -> F64 { max(@flakes[face].progress, 0.0) }

// Where each face lies on the floor just now, or will when it gets there.
pub fn Falling.triangles(self, mesh: Mesh) -> List<Triangle> {
  List.filled_by(@flakes.size, face => {
    flake = @flakes[face]
    lay(mesh.points_of(face), 0, Heading(flake.at, flake.at + direction(flake.angle)))
  })
}

pub fn Falling.advance(edit self, goal: Falling, seconds: F64) {
  var wait = 0.0
  for face, target in goal.flakes {
    edit flake = @flakes[face]
    flake.slide(target, seconds)
    if target.progress == 0.0 {
      flake.progress = max(flake.progress - seconds / seconds_to_rise, 0.0)
    } else if flake.progress == 0.0 {
      wait += stagger
      flake.progress = -wait
    } else {
      flake.progress = min(flake.progress + seconds / seconds_to_fall, 1.0)
    }
  }

  is_landing = goal.landing == 1.0 and @flakes.all(flake => flake.progress > 0.5)
  @landing =
    (@landing + (if is_landing { seconds } else { -seconds }) / seconds_to_land).clamp(0.0, 1.0)
}

fn Flake.slide(edit self, target: Flake, seconds: F64) {
  turn = (target.angle - @angle + pi).floor_mod(tau) - pi
  if (target.at - @at).length() < 0.01 and turn.abs() < 0.002 {
    (@at, @angle) = (target.at, target.angle)
    return
  }

  share = 1.0 - (-9.0 * seconds).exp()
  @at = @at.mix(target.at, share)
  @angle += turn * share
}
