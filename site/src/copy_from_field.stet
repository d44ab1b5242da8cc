// Where a supervisor chooses whose standing limit to start from.
import editing { Draft }
import locale
import text_search
import widgets/combobox
import ../../share/curve { Curve }
import ../../src/account { Addresses }
import ../../src/engineers { Engineer }
import ./names

data Source { id: Text, label: Text, points: Curve }

// Those who have a standing limit, by name.
fn sources_among(others: [Engineer], addresses: Addresses?) -> List<Source> {
  var sources = others.filter_map(other => some(Source {
    id: other.id,
    label: names.with_address(other.who.name, other.who, addresses),
    points: try other.allowance.standing,
  }))

  locale.sort_by(edit sources, source => source.label)
  sources
}

pub view CopyFromField(others: List<Engineer>, edit chosen: Draft<Text?>, on.choose: Curve) {
  var search = ""
  live addresses = Server.account.addresses()
  live sources = sources_among(others, @addresses)
  live options = @sources.map(source => combobox.Option { value: source.id, label: source.label })

  // This goes by the field's words and not by `chosen`, since a search that's left unfinished is a
  // change too, and mustn't copy the last choice over what has been typed since.
  fn choose(label: Str) {
    if @sources.first_where(it => it.label == label) is some(source) { on.choose(source.points) }
  }

  if not @sources.is_empty() {
    <div>
      <label>
        "Copy from"
        <combobox.SelectField
          value={edit @chosen}
          options={@options.filter(option => text_search.contains(option.label, @search))}
          no_options="Nobody of that name has a limit to copy."
          style.width="100%"
          placeholder="Choose or search"
          on.search={@search = value}
          on.change={choose(value)}
        />
      </label>
    </div>
  }
}
