// A fledgling, with a long neck and its first real wings.
import ./anatomy { add_head, add_ring, add_spike, add_tail_tip, add_wing }
import ./clay { Body, Clay }

pub fn sculpt() -> Body {
  var clay = Clay()
  head = add_head(edit clay, 3.6, 6.6, snout: 3.2)
  neck = add_ring(edit clay, head.neck, [1.3, 4.3], [2.4, 3.9, 1.05], [3.6, 3.7])
  chest = add_ring(edit clay, neck, [-0.2, 3.5], [0.9, 1.8, 1.8], [2.7, 0.9])
  hips = add_ring(edit clay, chest, [-2.7, 2.3], [-2.0, 0.9, 1.3], [-1.2, -0.1])
  tail = add_ring(edit clay, hips, [-4.9, 1.9], [-5.3, 1.1, 0.9], [-5.7, 0.4])
  add_tail_tip(edit clay, :scales, tail, -7.6, 4.3)

  add_spike(edit clay, :horn, [head.crown, head.skull, head.brow], [1.7, 10.9, 1.5])
  add_spike(edit clay, :scales, [chest.bottom, chest.side, hips.side], [1.2, -1.4, 1.9])
  add_wing(
    edit clay,
    [chest.top, hips.top, chest.side],
    [[0.0, 7.0, 2.9], [-4.9, 7.6, 4.8], [-3.4, 4.2, 2.9]],
  )
  clay.finish([chest.side, hips.top, hips.side])
}

pub const guide: List<Size> = [
  0, 2, 3, 8, 11, 12, 16, 24, 26, 29, 31, 32, 36, 39, 43, 44, 50, 51, 52, 55, 58, 59, 60, 64, 66,
  73, 74, 77, 79, 83, 85, 91, 92, 94, 96, 98, 106, 109,
]
