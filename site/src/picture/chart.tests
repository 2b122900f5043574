import vectors { vec2 }
import ../dragons/clutch { Dragon }
import ../dragons/sheds { clean_shed, pattern_of }
import ../rules/joints { edges_at }

test "at every step, each lit edge has a tag in the frame, clear of both edges and of the other tag" {
  set_time_limit(120s)
  dragon = each(Dragon.all)
  mesh = dragon.body().mesh
  pattern = pattern_of(dragon, clean_shed(dragon, each(0..5)))
  sheet = Sheet(mesh, pattern, 1)
  for size in [vec2(370.0, 385.0), vec2(300.0, 200.0), vec2(550.0, 600.0)] {
    chart = Chart(mesh, sheet, size)
    for step in 1..=dragon.guide().size {
      lines =
        pattern.labels.filter(label => label.number == step).map(label => chart.ends_of(label.edge))
      [one, other] = chart.tags_for(edges_at(pattern, step)) else panic("there are two tags")
      expect (one.at - other.at).length() > 26.0
      for i, tag in [one, other] {
        expect tag.number == step and tag.points_to == lines[i].0.mix(lines[i].1, 0.5)
        expect 13.0 < tag.at.x < size.x - 13.0 and 13.0 < tag.at.y < size.y - 13.0
        expect lines.all(((from, to)) => distance_to_line(tag.at, from, to) > 17.0)
      }
    }
  }
}
