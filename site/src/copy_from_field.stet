// Where a supervisor chooses whose standing limit to start from.
import editing { Draft }
import locale
import ../../share/curve { Curve }
import ../../src/account { Addresses }
import ../../src/engineers { Engineer }
import ./names

data Source { id: Text, label: Text, points: Curve }

// Those who have a standing limit, by name.
fn sources_among(others: [Engineer], addresses: Addresses?) -> List<Source> {
  var sources = others.filter_map(other => some(Source {
    id: other.id,
    label: names.with_address(other.who, addresses),
    points: try other.allowance.standing,
  }))

  locale.sort_by(edit sources, source => source.label)
  sources
}

// This isn't a combobox.SelectField, which sends a second `change` as it's left. That would copy
// the limit again, as it is by then, just as "Save limit" is pressed.
pub view CopyFromField(others: List<Engineer>, edit chosen: Draft<Text?>, on.choose: Curve) {
  live addresses = Server.account.addresses()
  live sources = sources_among(others, @addresses)

  fn copy_chosen() {
    source = @sources.first_where(it => @chosen.value() == it.id) else return
    on.choose(source.points)
  }

  if @sources.is_empty() { return }

  <label class="copy-from">
    "Copy from"
    <select value={edit @chosen} on.change={copy_chosen()}>
      <option value="">"Nobody"</option>
      for source in @sources key source.id {
        <option value={source.id}>{source.label}</option>
      }

      // They've been disabled or withdrawn since, and without an option the form would be stopped.
      if @chosen.value() is some(id) and not @sources.any(it => it.id == id) {
        <option value={id}>"Someone who has left the list"</option>
      }
    </select>
  </label>
}
