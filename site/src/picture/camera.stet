// A camera that circles the dragon.
import vectors { vec2, vec3 }
import ../rules/flat { Point2 }
import ../rules/mesh { Point3 }

// The eye is this many times the subject's radius away, which keeps the perspective gentle.
const distance_in_radii = 5.5
const steepest_pitch = 1.45
const radians_per_pixel = 0.009

// Yaw is the angle round from the dragon's right toward its nose, and pitch is the angle above it.
pub data Camera { yaw: F64 = 0.4, pitch: F64 = 0.36, zoom: F64 = 1.0 }

// The camera after the dragon has been dragged by so many pixels.
pub fn Camera.dragged(self, dx: F64, dy: F64) -> Camera {
  pitch = (@pitch + dy * radians_per_pixel).clamp(-steepest_pitch, steepest_pitch)
  Camera { ..self, yaw: @yaw - dx * radians_per_pixel, pitch }
}

pub fn Camera.zoomed(self, scale: F64) -> Camera {
  Camera { ..self, zoom: (@zoom * scale).clamp(0.35, 2.5) }
}

pub fn Camera.mix(self, other: Camera, share: F64) -> Camera {
  Camera {
    yaw: @yaw + (other.yaw - @yaw) * share,
    pitch: @pitch + (other.pitch - @pitch) * share,
    zoom: @zoom + (other.zoom - @zoom) * share,
  }
}

// The direction from the subject to the eye.
pub fn Camera.direction(self) -> Point3 {
  vec3(@yaw.sin() * @pitch.cos(), @pitch.sin(), @yaw.cos() * @pitch.cos())
}

// A ball that the picture should have room for.
pub data Subject { center: Point3, radius: F64 }

// Turns points in the world into pixels, with y running down.
pub data Lens { eye: Point3, right: Point3, up: Point3, back: Point3, focal: F64, middle: Point2 }

pub fn Camera.lens(self, subject: Subject, size: Point2) -> Lens {
  back = @direction()
  right = vec3(@yaw.cos(), 0.0, -@yaw.sin())
  Lens {
    eye: subject.center + back * (subject.radius * distance_in_radii),
    right,
    up: back.cross(right),
    back,
    focal: min(size.x, size.y) / 2.0 * distance_in_radii * @zoom,
    middle: size / 2.0,
  }
}

pub fn Lens.depth(self, point: Point3) -> F64 { (@eye - point).dot(@back) }

// The direction that the light comes from, which is over the viewer's left shoulder.
pub fn Lens.light(self) -> Point3 { (@back * 0.7 + @up * 0.7 - @right * 0.4).normalize_or_zero() }

// Whether a point is far enough in front of the eye to be drawn.
pub fn Lens.sees(self, point: Point3) -> Bool { @depth(point) > 2.0 }

pub fn Lens.project(self, point: Point3) -> Point2 {
  offset = point - @eye
  @middle + vec2(offset.dot(@right), -offset.dot(@up)) * (@focal / @depth(point))
}

// The direction from the eye through a pixel, scaled so that each step along it adds 1 to the
// depth.
pub fn Lens.ray(self, pixel: Point2) -> Point3 {
  offset = (pixel - @middle) / @focal
  @right * offset.x - @up * offset.y - @back
}
