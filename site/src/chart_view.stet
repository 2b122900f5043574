// The walkthrough's picture of the pattern: the printed drawing, with each cut's edges marked.
import browser
import vectors { vec2 }
import ./dragons/clutch { Dragon }
import ./drawing { Drawing, SheetName, points_text }
import ./picture/chart { Chart, tag_radius }
import ./picture/pencils { SeamLine, color_for, joint_line, rim_color }
import ./picture/picking { seam_under }
import ./picture/sheet { Sheet, four_sheets, paper }
import ./rules/flat { Point2 }
import ./rules/joints { CutEdge, Joint }
import ./surface { size_of }

// `on.tap` is told which seam was clicked, if any.
pub view PatternChart(dragon: Dragon, sheet: Sheet, edges: [CutEdge], on.tap: Size?) {
  var size = paper

  // A browser nudges a finger's click toward some nearby shape, so this is where it really was.
  var lifted_at = vec2(0.0, 0.0)

  live fitted = Chart(dragon.body().mesh, sheet, @size)
  live lit_lines = edges.filter(cut => cut.joint == :lit).map(cut => @fitted.line_along(cut))
  live tags = @fitted.tags_for(edges)

  fn watch(frame: HTMLDivElement) { ResizeObserver(_ => @size = size_of(frame)).observe(frame) }

  // A click on a tag or a lit line isn't meant for a seam that's under it.
  fn tap(pixel: Point2) {
    if @tags.any(tag => (tag.at - pixel).length() <= tag_radius) { return }
    if @lit_lines.any(line => line.covers(pixel)) { return }
    on.tap(seam_under(dragon.body().mesh, @fitted.facets, pixel))
  }

  // From the keyboard, the arrows reach every seam.
  <div
    class="frame"
    role="presentation"
    on.mount={watch(element)}
    on.pointerup={@lifted_at = vec2(event.x, event.y)}
    on.click={tap(@lifted_at)}
  >
    <svg id="chart" viewBox="0 0 {@size.x} {@size.y}" role="img" aria-label="The pattern">
      <g transform="translate({points_text([@fitted.origin])}) scale({@fitted.scale})">
        <Paper dragon={dragon} sheet={sheet}/>
      </g>
      for joint in [Joint.open, :joined] {
        for i, cut in edges key i {
          if cut.joint != joint { continue }
          <JointLine joint={joint} line={@fitted.line_along(cut)}/>
        }
      }
      for i, line in @lit_lines key i { <JointLine joint={:lit} line={line}/> }
      for i, tag in @tags key i {
        <polyline class="leader" points={points_text([tag.at, tag.points_to])}/>
      }
      for i, tag in @tags key i {
        <g class="tag" transform="translate({points_text([tag.at])})">
          <circle r={tag_radius}/>
          <text y="5.5">"{tag.number}"</text>
        </g>
      }
    </svg>
  </div>
}

view Paper(dragon: Dragon, sheet: Sheet) {
  <rect width={paper.x} height={paper.y} fill="#ffffff"/>
  <Drawing dragon={dragon} sheet={sheet} is_colored={true}/>
  if sheet.spread == four_sheets {
    <polyline class="trim" points="{paper.x / 2.0},0 {paper.x / 2.0},{paper.y}"/>
    <polyline class="trim" points="0,{paper.y / 2.0} {paper.x},{paper.y / 2.0}"/>
    for index in 0..4 { <SheetName index={index}/> }
  }
}

view JointLine(joint: Joint, line: SeamLine) {
  points = points_text([line.from, line.to])

  <g stroke-linecap="round">
    if line.rim is some(rim) {
      <polyline points={points} stroke={rim_color} stroke-width={rim.width}/>
    }
    <polyline
      data-joint={joint.name}
      points={points}
      stroke={color_for(joint)}
      stroke-width={line.pencil.width}
      stroke-dasharray={line.pencil.dashes.map(dashes => "{dashes.length} {dashes.gap}")}
    />
  </g>
}

pub view JointKey(edges: [CutEdge]) {
  <ul class="key" aria-label="Key">
    for joint in Joint.all {
      count = edges.count(cut => cut.joint == joint) / 2
      if joint == :lit and count == 0 { continue }
      <li>
        <svg viewBox="0 0 32 14" aria-hidden="true">
          <JointLine joint={joint} line={joint_line(joint, (vec2(6.0, 7.0), vec2(26.0, 7.0)))}/>
        </svg>
        if joint == :lit { "this seam" } else { "{count} {joint.name}" }
      </li>
    }
  </ul>
}
