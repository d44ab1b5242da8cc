// The part of a form where a curve's points are typed.
import editing { Draft }
import icons { Icon }
import widgets/toasts
import ../../share/curve { Curve, Point, max_points }
import ./pasting

pub fn add_blank_points(edit points: Draft<Curve>) {
  while points.size < 2 { _ = points.add() }
}

// The curve through the rows that have been filled in, to draw while the rest are being typed.
pub fn typed_so_far(points: Draft<Curve>) -> Curve? {
  Curve.of(points.filter_map(point => point.value()))
}

pub view PointsField(label: Str, edit points: Draft<Curve>) {
  // A single number goes into its field as usual.
  fn paste(event: TextEvent) {
    if event.text.trim().lines().size < 2 { return }
    event.prevent_default()
    pasted = pasting.read(event.text) catch problem {
      toasts.show("Nothing was pasted. {problem.reason}", kind: :error, duration: 10s)
      return
    }

    @points.set(pasted)
  }

  <fieldset class="points" form-part={edit @points} on.paste={paste(event)}>
    <legend>{label}</legend>
    <ol>
      for i, _ in @points key i {
        <li>
          <NumberField unit="Hz" aria-label="Frequency {i + 1}" value={edit @points[i].hertz}/>
          <NumberField unit="g" aria-label="Strength {i + 1}" value={edit @points[i].strength}/>
          <button
            type="button"
            class="ghost icon small"
            aria-label="Insert a point after point {i + 1}"
            title="Insert a point below"
            disabled={@points.size >= max_points}
            on.click={@points.insert(i + 1, Draft<Point>.blank())}
          >
            <Icon name={icons.plus}/>
          </button>
          // The next point takes this one's place, so a double click would remove that too.
          <button
            type="button"
            class="ghost icon small"
            aria-label="Remove point {i + 1}"
            title="Remove this point"
            disabled={@points.size <= 2}
            on.click={if event.click_count <= 1 { _ = @points.remove(i) }}
          >
            <Icon name={icons.x}/>
          </button>
        </li>
      }
    </ol>
    <button
      type="button"
      class="small"
      disabled={@points.size >= max_points}
      on.click={_ = @points.add()}
    >
      "Add a point"
    </button>
    <small class="muted">"Or paste two columns from a spreadsheet, to replace them all."</small>
  </fieldset>
}

view NumberField(unit: Str, ...input) {
  <div>
    <label class="input">
      <input inputmode="decimal" autocomplete="off" .../><span>{unit}</span>
    </label>
  </div>
}
