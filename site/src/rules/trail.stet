// Some cuts, and the moves that led to them, which can be undone and redone.
import extra/undo { History }
import ./cuts { Cuts, with_cut }

// The moves that may have to be confirmed.
pub type Move = cut(seam: Size) | undo | redo | start_over

pub type Trail { pub readonly cuts: Cuts, history: History<Cuts> }

pub fn Trail.new(take cuts: Cuts) -> Trail { Trail { cuts, history: History<Cuts>.new() } }

pub fn Trail.can_undo(self) -> Bool { @history.can_undo() }
pub fn Trail.can_redo(self) -> Bool { @history.can_redo() }

pub fn Trail.moved_to(take self, take cuts: Cuts) -> Trail {
  claim identical(result.cuts, old cuts)

  if cuts != @cuts { @history.record(@cuts) }
  @cuts = cuts
  self
}

pub fn Trail.after(take self, move: Move) -> Trail {
  claim if move is :cut(seam) { result.cuts == with_cut(old @cuts, seam) }

  match move {
    :cut(seam) => return @moved_to(with_cut(@cuts, seam))
    :start_over => return @moved_to(Cuts())
    :undo => @history.undo(edit @cuts)
    :redo => @history.redo(edit @cuts)
  }

  self
}
