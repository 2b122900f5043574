// The builder's place on one rug, which the print dialog and the walkthrough share.
import storage
import ./dragons/clutch { Dragon }
import ./picture/sheet { Spread, four_sheets, model_length, one_sheet }
import ./places { Place, Places }
import ./rules/cuts { numbers_in }
import ./rules/pattern { Pattern }

// Below this length, in millimeters, a face is too small to fold, so four sheets are suggested.
const least_length_per_face = 1.6

// The dragon is read only once.
pub helper bookmark(dragon: Dragon, pattern: Pattern) {
  // Each dragon's places have a key of their own, so saving or damaging them touches nothing else.
  live saved = storage.slot("shed-in-one-piece/places/{dragon.name}", Places {})

  // The model's length on one sheet, in millimeters.
  pub live length = model_length(dragon.body().mesh, pattern)

  live is_too_small = @length < least_length_per_face * F64(pattern.triangles.size)

  live fresh = Place {
    cuts: numbers_in(pattern.cuts),
    step: 0,
    spread: if @is_too_small { four_sheets } else { one_sheet },
  }

  live place = @saved.value.find(@fresh.cuts) else @fresh
  pub live spread = @place.spread
  pub live step = @place.step
  pub live seam_number = @place.seam_number()

  pub fn open() { save_only_place(@saved, @place) }
  pub fn go_to(chosen: Size) { save_place(@saved, Place { ..@place, step: chosen }) }
  pub fn choose_size(chosen: Spread) { save_place(@saved, Place { ..@place, spread: chosen }) }
}

fn save_place(saved: storage.slot<Places>, place: Place) { saved.change(it => it.put(place)) }

fn save_only_place(saved: storage.slot<Places>, place: Place) {
  saved.change(it => it.open_at(place))
}
