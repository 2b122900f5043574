// A hatchling, which is mostly head.
import ./anatomy { add_head, add_ring, add_spike, add_tail_tip, add_wing }
import ./clay { Body, Clay }

pub fn sculpt() -> Body {
  var clay = Clay()
  head = add_head(edit clay, 1.8, 4.4)
  chest = add_ring(edit clay, head.neck, [0.1, 3.6], [0.7, 2.0, 1.55], [2.5, 1.5])
  hips = add_ring(edit clay, chest, [-2.0, 1.6], [-1.5, 0.5, 1.1], [-0.6, -0.3])
  add_tail_tip(edit clay, :scales, hips, -5.4, 2.0)

  add_spike(edit clay, :horn, [head.crown, head.skull, head.brow], [0.3, 8.5, 1.5])
  add_spike(edit clay, :scales, [chest.bottom, chest.side, hips.side], [1.5, -0.9, 1.9])
  add_wing(edit clay, [chest.top, hips.top, chest.side], [[-0.7, 5.4, 3.0], [-3.2, 4.0, 4.8]])
  clay.finish([chest.side, hips.top, hips.side])
}
