// How far a builder has got with a dragon, and at which size. The browser keeps these.
import json { Json }
import ./picture/sheet { Spread }

// The cuts are in rising order. Step 0 is getting ready, each seam's step is its number, and the
// one after those is the finish.
pub data Place { cuts: List<Size>, step: Size, spread: Spread } where step <= cuts.size + 1

// The number of the seam that's next to be joined, if this is a seam's step.
pub fn Place.seam_number(self) -> Size? {
  if 1 <= @step <= @cuts.size { @step } else { none }
}

// One dragon's places. The walkthrough has been opened on one of these rugs at most, and the others
// have only had a size chosen.
pub data Places { rugs: List<Place> = [] }
pub Places is Json

pub fn Places.find(self, cuts: [Size]) -> Place? {
  claim if result is some(place) { place.cuts == cuts }

  @rugs.first_where(place => place.cuts == cuts)
}

pub fn Places.put(edit self, place: Place) {
  claim @find(place.cuts) == place
  claim every other: List<Size> {
    other == place.cuts or @find(other) == (old self).find(other)
  }

  if @rugs.find_where(kept => kept.cuts == place.cuts) is some(at) {
    @rugs[at] = place
  } else {
    @rugs.push(place)
  }
}

// Opening the walkthrough goes on from a seam, or else starts again, and forgets the other rugs.
pub fn Places.open_at(edit self, place: Place) {
  claim @find(place.cuts)
    == Place { ..place, step: if place.step > place.cuts.size { 0 } else { place.step } }
  claim every other: List<Size> { other == place.cuts or @find(other) is none }

  @rugs = [Place { ..place, step: place.seam_number() else 0 }]
}
