// The part of a form where a curve's points are typed.
import editing { Draft }
import icons { Icon }
import widgets/toasts
import ../../share/curve { Curve, Lines, Point, max_points }
import ./pasting

pub fn add_blank_points(edit points: Draft<Curve>) {
  while points.size < 2 { _ = points.add() }
}

// The curve through the rows that have been filled in, to draw while the rest are being typed.
pub fn typed_so_far(points: Draft<Curve>) -> Curve? {
  Curve.of(points.filter_map(point => point.value()).filter(point => point.suits_its_lines()))
}

pub fn has_log_log_zero(points: Draft<Curve>) -> Bool {
  points.any(point => point.value()?.suits_its_lines() == false)
}

pub view PointsField(label: Str, edit points: Draft<Curve>) {
  live lines = @points.first()?.lines.value() else Lines.linear

  fn choose(chosen: Lines) {
    for i in 0..@points.size { @points[i].lines.set(chosen) }
  }

  fn insert_at(position: Int) {
    var blank = Draft<Point>.blank()
    blank.lines.set(@lines)
    @points.insert(position, blank)
  }

  // A single number goes into its field as usual.
  fn paste(event: TextEvent) {
    if event.text.trim().lines().size < 2 { return }
    event.prevent_default()
    pasted = pasting.read(event.text) catch problem {
      toasts.show("Nothing was pasted. {problem.reason}", kind: :error, duration: 10s)
      return
    }

    chosen = @lines
    @points.set(pasted)
    choose(chosen)
  }

  <fieldset class="points" form-part={edit @points} on.paste={paste(event)}>
    <legend>{label}</legend>
    <label class="lines">
      "Lines"
      <select value={@lines} on.change={choose(value)}>
        for choice in Lines.all {
          <option value={choice.name}>{choice.label}</option>
        }
      </select>
    </label>
    <ol>
      for i, _ in @points key i {
        <li>
          <NumberField unit="Hz" aria-label="Frequency {i + 1}" value={edit @points[i].hertz}/>
          <NumberField unit="g" aria-label="Strength {i + 1}" value={edit @points[i].strength}/>
          <button
            type="button"
            class="ghost icon small"
            aria-label="Insert a point after point {i + 1}"
            title="Insert a point below"
            disabled={@points.size >= max_points}
            on.click={insert_at(i + 1)}
          >
            <Icon name={icons.plus}/>
          </button>
          // The next point takes this one's place, so a double click would remove that too.
          <button
            type="button"
            class="ghost icon small"
            aria-label="Remove point {i + 1}"
            title="Remove this point"
            disabled={@points.size <= 2}
            on.click={if event.click_count <= 1 { _ = @points.remove(i) }}
          >
            <Icon name={icons.x}/>
          </button>
        </li>
      }
    </ol>
    <button
      type="button"
      class="small"
      disabled={@points.size >= max_points}
      on.click={insert_at(@points.size)}
    >
      "Add a point"
    </button>
    <small class="muted">"Or paste two columns from a spreadsheet, to replace them all."</small>
  </fieldset>
}

view NumberField(unit: Str, ...input) {
  <div>
    <label class="input">
      <input inputmode="decimal" autocomplete="off" .../><span>{unit}</span>
    </label>
  </div>
}
