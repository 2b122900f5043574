// The dialog in which a pattern is printed or downloaded.
import browser
import icons { Icon }
import widgets/dialog { Dialog }
import ./bookmark { bookmark }
import ./dragons/clutch { Dragon }
import ./drawing { Drawing, SheetName, sheet_name }
import ./picture/sheet { Sheet, Spread, four_sheets, paper }
import ./rules/pattern { Pattern }

pub view Printout(dragon: Dragon, pattern: Pattern, place: bookmark, on.close) {
  var is_colored = true

  live spread = place.spread
  live is_on_four_sheets = @spread == four_sheets
  live printed = Sheet(dragon.body().mesh, pattern, @spread)
  live part = paper / F64(@spread)

  <Dialog class="printout" aria-labelledby="printout-title" on.close={on.close()}>
    <div class="sheets" class.four={@is_on_four_sheets}>
      for number in 0..@spread * @spread {
        (x, y) = (@part.x * F64(number % @spread), @part.y * F64(number / @spread))
        <svg
          viewBox="{x} {y} {@part.x} {@part.y}"
          role="img"
          aria-label={
            if @is_on_four_sheets { sheet_name(number) } else { "Sheet 1 of the pattern" }
          }
        >
          <Drawing dragon={dragon} sheet={@printed} is_colored={@is_colored}/>
          if @is_on_four_sheets { <SheetName index={number}/> }
        </svg>
      }
    </div>
    <div class="choices">
      <h2 id="printout-title">"A paper {dragon.title}"</h2>
      <Instructions seam_count={pattern.seam_count()} taped={@printed.taped}/>
      <label>
        "Size"
        <SizeChoice place={place}/>
        if @is_on_four_sheets {
          <small>"Trim the sheets to their frames, and tape them together first."</small>
        }
      </label>
      <label><input type="checkbox" role="switch" checked={edit @is_colored}/>"In color"</label>
      <div class="row">
        <button class="primary" autofocus on.click={Window.print()}>
          <Icon name={icons.printer}/>"Print"
        </button>
        <button on.click={download(dragon, @spread)}>
          <Icon name={icons.download}/>"Download SVG"
        </button>
        <button class="ghost" on.click={on.close()}>"Close"</button>
      </div>
    </div>
  </Dialog>
}

pub view SizeChoice(place: bookmark, ...select) {
  <select value={place.spread} on.input={place.choose_size(value)} ...>
    <option value="1">"One sheet, {centimeters(place.length)} long"</option>
    <option value="2">"Four sheets, {centimeters(2.0 * place.length)} long"</option>
  </select>
}

pub view CutAndFold() {
  <li>"Cut along the solid outline, keeping the gray tabs."</li>
  <li>"Fold the dashed lines away from you, and the dash-dot lines toward you."</li>
}

view Instructions(seam_count: Size, taped: [Size]) {
  <ol>
    <CutAndFold/>
    <li>"Glue each tab under the other edge with its number, from 1 to {seam_count}."</li>
    if not taped.is_empty() {
      <li>"Use tape for {seams_named(taped)}, where there's no room for a tab."</li>
    }
  </ol>
}

fn seams_named(numbers: [Size]) -> Text {
  (others, last) = (numbers[..numbers.size - 1], numbers[numbers.size - 1])
  if others.is_empty() { return "seam {last}" }
  "seams {others.map(number => "{number}").join(", ")} and {last}"
}

fn centimeters(millimeters: F64) -> Text { "{(millimeters / 10.0).to_fixed(1)} cm" }

// The file is the very drawing that's on the screen, whole, at the size that was chosen.
fn download(dragon: Dragon, spread: Spread) {
  shown = document.query_selector(".sheets .drawing") else panic("the dialog shows the drawing")
  size = paper * F64(spread)
  text = """
    <svg xmlns="http://www.w3.org/2000/svg" width="{size.x}mm" height="{size.y}mm" viewBox="0 0 {paper.x} {paper.y}">
    {shown.outer_html}
    </svg>
    """
  Files.download(File([text], "{dragon.name}-pattern.svg", type: "image/svg+xml"))
}
