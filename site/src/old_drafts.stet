// Stet puts a kept form back only if its rows still have the same fields. So this gives Linear
// lines to the points of any form that was left unfinished before there was a choice.
import json { Tree }

// How Stet describes a field of a row, in a kept form.
fn field_of(kind: Str) -> Text {
  `{"kind":"`
    + kind
    + `","isOptional":false,"names":[],"parts":[],"rowKey":null,"hasPassword":false}`
}

const numbers: Text = "{field_of("number")},{field_of("number")}"
const old_fields: Text = `["hertz","strength"],"parts":[` + numbers
const new_fields: Text = `["hertz","strength","lines"],"parts":[` + "{numbers},{field_of("parsed")}"

// How it keeps "Linear" as a field's entry. The last item has a record's or a list's entries.
const linear_entry = `[0,"linear","linear",null,false,[]]`

pub fn upgrade_all() {
  for key in Storage.keys(:unsent).filter(it => it.starts_with("stet-draft/")) {
    kept = Storage.get(:unsent, key) else continue

    // If it can't be stored, the form still lists what was entered, to copy.
    if upgraded(kept) is some(text) { _ = Storage.set_if_unchanged(:unsent, key, kept, text) }
  }
}

// It's none if there's nothing to change.
fn upgraded(kept: Str) -> Text? {
  var draft = try Tree.read_json(kept)
  (presets, changes) = (copy try draft.get("presets"), copy try draft.get("changes"))
  if not (presets.json() + changes.json()).contains(old_fields.replace(`"`, `\"`)) { return none }

  // A draft's key ends with what its form began from.
  key = (try draft.get("key")?.as_text()).replace(presets.json(), with_lines(presets).json())
  _ = draft.put("key", :text(key))
  _ = draft.put("presets", with_lines(presets))
  _ = draft.put("changes", with_lines(changes))
  draft.json()
}

fn with_lines(tree: Tree) -> Tree {
  match tree {
    :text(text) => :text(text.replace(old_fields, new_fields))
    :list(items) if items.size == 2 and items.all(is_field) =>
      :list(items + [Tree.read_json(linear_entry) else never])
    :list(items) => :list(items.map(with_lines))
    else => tree
  }
}

// Only a point is made of just two of these.
fn is_field(entry: Tree) -> Bool { entry is :list([_, _, _, _, _, :list([])]) }
