// A hatchling, which is mostly head.
import ./anatomy { add_head, add_ring, add_spike, add_tail_tip }
import ./clay { Body, Clay }

pub fn sculpt() -> Body {
  var clay = Clay()
  head = add_head(edit clay, 1.8, 4.4)
  chest = add_ring(edit clay, head.neck, [-0.6, 3.5], [0.6, 2.1, 2.0], [2.9, 1.8])
  hips = add_ring(edit clay, chest, [-2.5, 1.8], [-1.2, 0.3, 1.5], [1.3, -0.1])
  add_tail_tip(edit clay, :scales, hips, -6.0, 1.9)

  add_spike(edit clay, :horn, [head.crown, head.skull, head.brow], [0.7, 8.3, 1.6])
  add_spike(edit clay, :wing, [chest.top, hips.top, chest.side], [-2.3, 5.8, 3.4])
  clay.finish([chest.side, hips.top, hips.side])
}

pub const guide: List<Size> = [
  0, 1, 2, 3, 6, 7, 8, 11, 15, 16, 17, 18, 24, 27, 31, 32, 38, 43, 45, 49, 52, 53, 61, 62,
]
