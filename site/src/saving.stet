// What the browser keeps between visits.
import json { Json }
import ./rules/shed { Shed }
import ./dragons/clutch { Dragon }
import ./rules/cuts { Cuts }

// Dragons are saved by their names: the one that was last chosen, and the cut seams of each.
pub data Saved { chosen: Text = "", cuts: Map<Text, List<Int>> = Map() }
pub Saved is Json

// Any set of seams is a state that can be played on from, so only unknown numbers are left out.
pub fn Saved.cuts_of(self, dragon: Dragon) -> Cuts {
  var found = Cuts()
  for number in @cuts.get(dragon.name) else [] {
    if 0 <= number < dragon.body().mesh.seams.size { found.add(number) }
  }

  found
}

pub fn Saved.is_finished(self, dragon: Dragon) -> Bool {
  Shed(dragon.body().mesh, @cuts_of(dragon), guide: dragon.guide()).stage() == :clean
}

pub fn Saved.keep(edit self, dragon: Dragon, made: Cuts) {
  var numbers = List<Int>()
  for number in made { numbers.push(number) }
  @cuts[dragon.name] = numbers
}
