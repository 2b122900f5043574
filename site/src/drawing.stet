// A pattern as SVG. It's styled only by attributes, so that it looks the same in a file of its own.
// It keeps to SVG 1.1, which has no hsl(), so its colors are all written as #rrggbb.
import ./dragons/clutch { Dragon }
import ./picture/colors { Color, paper_color }
import ./picture/marks { marks_of }
import ./picture/numerals { Numeral }
import ./picture/sheet { LineKind, Sheet, paper }
import ./rules/flat { Point2 }

// The lines are thinner when the drawing is spread over more sheets, so that they print the same.
pub view Drawing(dragon: Dragon, sheet: Sheet, is_colored: Bool) {
  <g class="drawing" font-family="Arial, sans-serif" stroke-width={0.25 / F64(sheet.spread)}>
    for i, tab in sheet.tabs key i {
      <polygon class="tab" points={points_text(tab.corners)} fill="#d9d9d9"/>
    }
    <Faces dragon={dragon} sheet={sheet} is_colored={is_colored}/>
    for i, mark in sheet.tape_marks key i {
      // The white round it lets it show on an eye.
      <polygon points={points_text(mark.corners(1.0))} fill="#ffffff"/>
      <polygon class="tape" points={points_text(mark.corners(0.8))} fill="#000000"/>
    }
    for i, line in sheet.lines key i {
      <polyline
        class={line.kind.name}
        points={points_text([line.from, line.to])}
        stroke="#000000"
        stroke-dasharray={line.kind.dashes}
      />
    }
    for i, numeral in sheet.numerals key i {
      // SVG 1.1 strokes a text over its fill, so the white outline is a text of its own.
      <Digits
        numeral={numeral}
        fill="#ffffff"
        stroke="#ffffff"
        stroke-width={numeral.height * 0.2}
        stroke-linejoin="round"
      />
      <Digits class="seam-number" numeral={numeral} fill="#000000"/>
    }
    <Caption name={dragon.title} has_tape={not sheet.taped.is_empty()}/>
  </g>
}

view Digits(numeral: Numeral, ...text) {
  <text
    transform="translate({points_text([numeral.at])}) rotate({numeral.degrees.to_fixed(1)})"
    y={numeral.height * 0.35}
    font-size={numeral.height}
    text-anchor="middle"
    text-decoration={if numeral.number is 6 | 9 { "underline" } else { "none" }}
    ...
  >
    "{numeral.number}"
  </text>
}

view Faces(dragon: Dragon, sheet: Sheet, is_colored: Bool) {
  all_marks = marks_of(dragon.body())

  for face, triangle in sheet.faces key face {
    color = paper_color(dragon, dragon.body().patches[face])
    rgb = Color {
      ..color,
      lightness: if is_colored { color.lightness } else { 100.0 },
    }.hex_digits()
    <polygon
      class="face"
      points={points_text(triangle)}
      fill="#{rgb[0]}{rgb[1]}{rgb[2]}{rgb[3]}{rgb[4]}{rgb[5]}"
    />
    for i, mark in all_marks[face] key i {
      if mark.ink == :shade { continue }
      <polygon
        points={points_text(mark.on(triangle))}
        fill={if is_colored or mark.ink == :dark { mark.ink.color } else { "#ffffff" }}
      />
    }
  }
}

view Caption(name: Str, has_tape: Bool) {
  <g transform="translate(4 {paper.y - 5.0})" font-size="3" fill="#000000">
    <text font-size="4.5" font-family="Georgia, serif">"{name}, shed in one piece"</text>
    for i, kind in LineKind.all key i {
      x = 84.0 + 33.0 * F64(i)
      <polyline points="{x},-1 {x + 9.0},-1" stroke="#000000" stroke-dasharray={kind.dashes}/>
      <text x={x + 10.5}>{kind.meaning}</text>
    }
    if has_tape {
      <rect x="117" y="-7.1" width="2.2" height="2.2"/>
      <text x="120.7" y="-5">"tape to the edge with the same number"</text>
    }
  </g>
}

const corner_names: List<Text> = ["top left", "top right", "bottom left", "bottom right"]

// What one of four sheets is called. They're counted from 0, in reading order.
pub fn sheet_name(index: Int) -> Text { "Sheet {index + 1} of 4, {corner_names[index]}" }

// The name stands in the sheet's outer corner, in the border that the pattern and its key keep out
// of. It's no part of the Drawing, so the file doesn't get it.
pub view SheetName(index: Int) {
  (is_left, is_top) = (index % 2 == 0, index < 2)

  <text
    class="sheet-name"
    x={if is_left { 4.0 } else { paper.x - 4.0 }}
    y={if is_top { 3.0 } else { paper.y - 1.2 }}
    text-anchor={if is_left { "start" } else { "end" }}
    font-family="Arial, sans-serif"
    font-size="2.2"
    fill="#000000"
  >
    {sheet_name(index)}
  </text>
}

pub fn points_text(points: [Point2]) -> Text {
  points.map(point => "{point.x.to_fixed(3)},{point.y.to_fixed(3)}").join(" ")
}
