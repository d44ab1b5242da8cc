// How Stet keeps an unfinished form, as far as old_drafts.stet has to know. No guide gives this, so
// it's read off the samples in src/old_data/.
//
// A form is a JSON object. `presets` is what it began from, and `changes` is what has been edited.
// Each is a list of parts, and a part is `[path, description, entry before, entry now]`.
import json { Tree }

pub data KeptForm { presets: Tree, changes: Tree }

// Gives the text to keep in place of `kept`. It's none if there's nothing to change.
pub fn converted(kept: Str, convert: fn(KeptForm) -> KeptForm) -> Text? {
  var whole = try Tree.read_json(kept)
  was = KeptForm { presets: try whole.get("presets"), changes: try whole.get("changes") }
  form = convert(was)
  if form == was { return none }

  // A form's key ends with its presets.
  key = (try whole.get("key")?.as_text()).replace(was.presets.json(), form.presets.json())
  _ = whole.put("key", :text(key))
  _ = whole.put("presets", form.presets)
  _ = whole.put("changes", form.changes)
  whole.json()
}

// ## Descriptions
// A description gives a part's type, as JSON inside a string.

pub fn field_type(kind: Str, is_optional: Bool = false) -> Text {
  description(kind, is_optional, names: [], parts: [])
}

pub fn list_type(item: Text) -> Text {
  description("list", is_optional: false, names: [], parts: [item])
}

// Each field has its name and its type.
pub fn record_type(fields: [(Text, Text)], is_optional: Bool = false) -> Text {
  description("record", is_optional, names: fields.map(it => it.0), parts: fields.map(it => it.1))
}

fn description(kind: Str, is_optional: Bool, names: [Text], parts: [Text]) -> Text {
  quoted = names.map(name => "\"{name}\"")
  "\{\"kind\":\"{kind}\",\"isOptional\":{is_optional},\"names\":[{quoted.join(",")}],"
    + "\"parts\":[{parts.join(",")}],\"rowKey\":null,\"hasPassword\":false}"
}

pub fn KeptForm.has_type(self, described: Str) -> Bool {
  (@presets.json() + @changes.json()).contains(described.replace(`"`, `\"`))
}

// ## Entries
// An entry gives a part's value, as `[state, text, text, null, false, inner]`. `inner` lists an
// entry for each of a record's fields or a list's items. An optional record has a second such list.

// Two of the states.
const plain = 0
const switched_off = 5

// A field that shows this text.
pub fn field_entry(text: Str) -> Tree { entry(plain, text) }

// An optional field that's none.
pub fn none_entry() -> Tree { entry(switched_off, "") }

fn entry(state: Int, text: Str) -> Tree {
  Tree.read_json("[{state},\"{text}\",\"{text}\",null,false,[]]") else panic("the text is plain")
}

pub fn is_field_entry(tree: Tree) -> Bool { tree is :list([_, _, _, _, _, :list([])]) }

// Gives a record's entry one more field.
pub fn with_field(record: Tree, field: Tree) -> Tree {
  :list(items) = record else return record
  :list(items.map(item => if item is :list(inner) { :list(inner + [field]) } else { item }))
}
