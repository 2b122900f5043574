// A yearling, with four legs, four horns and a crest. Everything about it sticks out.
import ./anatomy { add_crest, add_head, add_ring, add_spike, add_tail_tip, add_wing }
import ./clay { Body, Clay }

pub fn sculpt() -> Body {
  var clay = Clay()
  head = add_head(edit clay, 5.6, 6.4, snout: 3.4)
  neck = add_ring(edit clay, head.neck, [3.0, 4.8], [3.9, 4.0, 1.1], [5.0, 3.4])
  chest = add_ring(edit clay, neck, [1.4, 4.1], [2.2, 2.2, 1.9], [3.5, 0.9])
  waist = add_ring(edit clay, chest, [-1.5, 3.5], [-0.8, 1.8, 1.6], [0.0, 0.4])
  hips = add_ring(edit clay, waist, [-3.9, 2.9], [-3.4, 1.5, 1.3], [-2.9, 0.2])
  tail = add_ring(edit clay, hips, [-6.3, 2.3], [-6.7, 1.5, 0.7], [-7.1, 0.8])
  barb = add_ring(edit clay, tail, [-7.4, 4.3], [-8.2, 3.8, 1.0], [-9.1, 3.3])
  add_tail_tip(edit clay, :horn, barb, -9.0, 6.8)

  add_spike(edit clay, :horn, [head.crown, head.skull, head.brow], [3.2, 11.0, 1.3])
  add_spike(edit clay, :horn, [head.brow, head.neck.top, head.neck.side], [3.0, 8.0, 2.7])
  add_spike(edit clay, :scales, [chest.bottom, chest.side, waist.side], [2.9, -1.8, 1.9])
  add_spike(edit clay, :scales, [waist.bottom, waist.side, hips.side], [-2.4, -1.8, 1.9])
  add_crest(edit clay, [hips.top, tail.top, hips.side], -5.6, 4.0)
  add_wing(
    edit clay,
    [chest.top, waist.top, chest.side],
    [[1.4, 8.0, 2.8], [-2.6, 10.8, 5.4], [-2.4, 7.4, 3.2], [-5.2, 5.4, 2.3]],
  )
  clay.finish([chest.side, waist.top, waist.side])
}

pub const guide: List<Size> = [
  1, 2, 3, 7, 8, 14, 16, 17, 19, 21, 23, 26, 27, 28, 29, 40, 42, 43, 44, 46, 49, 53, 55, 58, 61,
  62, 67, 69, 71, 74, 78, 80, 83, 88, 89, 90, 101, 102, 105, 107, 114, 116, 117, 122, 123, 130,
  131, 136, 137, 138, 139, 145, 151,
]
