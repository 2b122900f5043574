// Places on Pip that tests call by name.
import ../dragons/clutch { Dragon }
import ../rules/cuts { Cuts }
import ../rules/solids { cuts_along }

// Some of Pip's corners, on the right side of the head.
pub const nose: Size = 0
pub const lip: Size = 1
pub const crown: Size = 4
pub const bridge: Size = 3
pub const skull: Size = 5
pub const brow: Size = 6
pub const nape: Size = 8
pub const cheek: Size = 9
pub const horn_tip: Size = 21

// A spot on Pip's forehead, clear of its seams and its scales.
pub const forehead: List<Size> = [bridge, bridge, bridge, bridge, crown, brow]

// The cuts along a path of corners.
pub fn pip_cuts(path: [Size]) -> Cuts { cuts_along(Dragon.pip.body().mesh, path) }
