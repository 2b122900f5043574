// Some cuts, and the moves that led to them, which can be undone and redone.
import extra/undo { History }
import ./cuts { Cuts, with_cut }

// The moves that may have to be confirmed. A cut of one seam has that seam as its twin.
pub type Move = cut(seam: Size, twin: Size) | undo | redo | start_over

pub type Trail { pub readonly cuts: Cuts, history: History<Cuts> }
  claim @history.max_steps > 0

pub fn Trail.new(take cuts: Cuts) -> Trail { Trail { cuts, history: History<Cuts>.new() } }

pub fn Trail.can_undo(self) -> Bool { @history.can_undo() }
pub fn Trail.can_redo(self) -> Bool { @history.can_redo() }

pub fn Trail.moved_to(take self, take cuts: Cuts) -> Trail {
  claim identical(result.cuts, old cuts)

  if cuts != @cuts { @history.record(@cuts) }
  @cuts = cuts
  self
}

pub fn Trail.after(take self, move: Move) -> Trail {
  claim if move is :cut(seam, twin) { result.cuts == with_cut(with_cut(old @cuts, seam), twin) }

  match move {
    :cut(seam, twin) => return @moved_to(with_cut(with_cut(@cuts, seam), twin))
    :start_over => return @moved_to(Cuts())
    :undo => @history.undo(edit @cuts)
    :redo => @history.redo(edit @cuts)
  }

  self
}

// One Undo takes back all of a move, however many seams it changed, and one Redo brings it back.
pub proof fn undoes_whole_move(trail: Trail, cuts: Cuts) {
  require cuts != trail.cuts

  claim trail.moved_to(cuts).after(:undo).cuts == trail.cuts
  claim trail.moved_to(cuts).after(:undo).after(:redo).cuts == cuts
}
