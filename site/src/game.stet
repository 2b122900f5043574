// The dragon and its cuts, the moves that change them, and what each move must prove.
import random
import storage
import ./dragons/clutch { Dragon }
import ./hints
import ./pointing
import ./rules/cuts { Cuts, drops_nothing }
import ./rules/help { wriggled }
import ./rules/pattern { pattern_for }
import ./rules/scissors { faces_at_risk, snip_pair }
import ./rules/shed { Shed }
import ./rules/trail { Move, Trail }
import ./rules/twins { twin_of }
import ./saving { Saved }

// This tab's moves on each dragon.
var trails = Map<Dragon, Trail>()

live saved = storage.slot("shed-in-one-piece", Saved {}, on.outside_change: forget_advice())

// Each tab has its own dragon, which starts as the one that was last chosen in any.
pub var dragon = Dragon.from_name(@saved.value.chosen) else Dragon.pip
pub live made_cuts = @saved.value.cuts_of(@dragon)

// If another tab has changed this dragon's cuts since, undoing a move here would erase its work.
live trail_here = if @trails.get(@dragon) is some(mine) and mine.cuts == @made_cuts {
  mine
} else {
  Trail(@made_cuts)
}

// Whether a click on a seam goes for its twin too. It isn't saved.
pub var is_on_both_sides = false

// A move that was asked for, but that won't be made unless the player insists, as it would drop a
// piece or clear a clean rug.
pub var flagged: Move? = none

// This lets the page scroll back to a question that's asked again.
pub var questions_asked = 0

pub live mesh = @dragon.body().mesh
pub live progress = Shed(@mesh, @made_cuts, guide: @dragon.guide())
pub live printable = pattern_for(@mesh, @made_cuts)
pub live finished = Dragon.all.filter(each_one => @saved.value.is_finished(each_one))
pub live cut_count = @made_cuts.size
pub live can_undo = @trail_here.can_undo()
pub live can_redo = @trail_here.can_redo()

// The seam that a click on this one goes for too, or else this one. A hint is about one seam.
pub fn partner_of(seam: Size) -> Size {
  is_hinted = hints.hint is some(given) and given.seam == seam
  if @is_on_both_sides and not is_hinted { twin_of(@mesh, seam) } else { seam }
}

// A click either leaves these cuts, or is flagged as this move, since it would drop some skin.
pub type Click = snip(Cuts) | flag(Move)

// What a click on a seam means just now. The warning, the forecast and the click all go by this.
pub fn click_on(seam: Size) -> Click {
  partner = partner_of(seam)
  var changed = copy @made_cuts
  if snip_pair(@mesh, edit changed, seam, partner) != :flagged { return :snip(changed) }

  // A partner that's cut already is no part of the move.
  :flag(:cut(seam, if @made_cuts.has(partner) { seam } else { partner }))
}

pub fn faces_dropped_by(move: Move) -> List<Size> {
  faces_at_risk(@mesh, @made_cuts, @trail_here.after(move).cuts)
}

// A flagged cut is what a click meant as the switch was, so its flag comes down.
pub fn set_both_sides(is_on: Bool) {
  claim never uses save_move

  @is_on_both_sides = is_on
  if @flagged is some(:cut(_, _)) { @flagged = none }
}

pub fn choose(chosen: Dragon) {
  if chosen == @dragon { return }
  @dragon = chosen
  pointing.forget_press()
  forget_advice()
  @saved.change(it => it.chosen = chosen.name)
}

// Takes down the question, the hint, and whatever is pointed at or picked.
pub fn dismiss() {
  pointing.let_go()
  @flagged = none
  hints.take_down()
}

fn forget_advice() {
  hints.forget_target()
  dismiss()
}

pub fn press(seam: Size) {
  match take click_on(seam) {
    :flag(move) => flag(move)
    :snip(changed) => make_snip(seam, @trail_here.moved_to(changed))
  }

  pointing.note_press(seam)
}

pub fn insist() { save_move(@trail_here.after(@flagged else return)) }

pub fn start_over() {
  // A clean rug is asked about, and no move is made on it.
  claim if old @progress.stage() == :clean {
    @flagged == :start_over and identical(@trails, old @trails)
  }

  if @progress.stage() == :clean {
    flag(:start_over)
  } else {
    make_harmless_move(@trail_here.moved_to(Cuts()))
  }
}

pub fn wriggle() {
  var rng = random.new(Random.below(1_000_000))
  make_harmless_move(@trail_here.moved_to(wriggled(@mesh, @made_cuts, edit rng)))
}

pub fn undo_move() { undo_or_redo(:undo) }
pub fn redo_move() { undo_or_redo(:redo) }

fn undo_or_redo(move: Move) {
  moved = @trail_here.after(move)
  if faces_at_risk(@mesh, @made_cuts, moved.cuts).is_empty() {
    make_harmless_move(moved)
  } else {
    flag(move)
  }
}

fn flag(move: Move) {
  @flagged = move
  @questions_asked += 1
}

// A harmless move that's proved to be just what a click on this seam should do.
fn make_snip(seam: Size, moved: Trail) {
  spec is_hinted = (old hints.hint) is some(given) and given.seam == seam
  spec twin = if old @is_on_both_sides and not is_hinted { twin_of(old @mesh, seam) } else { seam }

  // A click changes its seam, leaves the twin alike, and changes no other.
  proved require moved.cuts.has(seam) != @made_cuts.has(seam)
  proved require moved.cuts.has(twin) == moved.cuts.has(seam)
  proved require every other: Size {
    other == seam or other == twin or moved.cuts.has(other) == @made_cuts.has(other)
  }

  // One Undo takes all of that back.
  proved require moved.after(:undo).cuts == @made_cuts
  proved require drops_nothing(@mesh, @made_cuts, moved.cuts)

  make_harmless_move(moved)
}

// A move that needs no question, since it's proved to drop nothing.
fn make_harmless_move(moved: Trail) {
  proved require drops_nothing(@mesh, @made_cuts, moved.cuts)

  if moved.cuts != @made_cuts { save_move(moved) }
}

// Every move ends here, whether it's harmless or insisted on. A flag or a hint is about the cuts as
// they were, so it comes down.
fn save_move(moved: Trail) {
  // The one way to drop a piece is to make the very move that's flagged.
  proved require drops_nothing(@mesh, @made_cuts, moved.cuts)
    or (@flagged is some(move) and moved.cuts == @trail_here.after(move).cuts)

  (whose, changed) = (@dragon, moved.cuts)
  hints.take_down()
  @trails[whose] = moved
  @saved.change(it => it.set_cuts(whose, changed))
  @flagged = none
  if @progress.stage() == :clean { dismiss() }
}
