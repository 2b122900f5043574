// What the browser keeps between visits.
import json { Json }
import ./rules/shed { Shed }
import ./dragons/clutch { Dragon }
import ./rules/cuts { Cuts }

// Dragons are saved by their names: the one that was last chosen, and the cut seams of each.
pub data Saved { chosen: Text = "", cuts: Map<Text, List<Int>> = Map() }
pub Saved is Json

// Any set of seams is a state that can be played on from, so only unknown numbers are left out.
pub fn Saved.cuts_of(self, dragon: Dragon) -> Cuts {
  claim every number: Size {
    result.has(number)
      == (number < dragon.body().mesh.seams.size
        and @cuts.get(dragon.name) is some(numbers)
        and numbers.has(number))
  }

  listed = @cuts.get(dragon.name) else return Cuts()
  var found = Cuts()
  for at, number in listed {
    invariant every seam: Size {
      found.has(seam) == (seam < dragon.body().mesh.seams.size and listed[..at].has(seam))
    }

    if 0 <= number < dragon.body().mesh.seams.size { found.add(number) }
  }

  found
}

pub fn Saved.is_finished(self, dragon: Dragon) -> Bool {
  Shed(dragon.body().mesh, @cuts_of(dragon), guide: dragon.guide()).stage() == :clean
}

pub fn Saved.set_cuts(edit self, dragon: Dragon, made: Cuts) {
  // The page plays on from what's saved, so a move's proofs only count if it's read back as it was.
  claim every number in 0..dragon.body().mesh.seams.size {
    @cuts_of(dragon).has(number) == made.has(number)
  }

  claim every other: Dragon {
    other == dragon or every number: Size {
      @cuts_of(other).has(number) == (old self).cuts_of(other).has(number)
    }
  }

  var numbers = List<Int>()
  for number in made { numbers.push(number) }
  @cuts[dragon.name] = numbers
}
