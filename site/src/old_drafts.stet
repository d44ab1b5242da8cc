// Stet puts a kept form back only if its records still have the same fields. So this converts the
// forms that were left unfinished before there was a choice of lines, or before "Copy from".
import json { Tree }

// How Stet describes a field of a record, in a kept form.
fn field_of(kind: Str, is_optional: Bool = false) -> Text {
  `{"kind":"` + kind + `","isOptional":` + "{is_optional}" + `,"names":[],"parts":[` + ending
}

// What follows the last of a description's parts.
const ending = `],"rowKey":null,"hasPassword":false}`

const numbers: Text = "{field_of("number")},{field_of("number")}"
const old_fields: Text = `["hertz","strength"],"parts":[` + numbers
const new_fields: Text = `["hertz","strength","lines"],"parts":[` + "{numbers},{field_of("parsed")}"

// How it keeps "Linear" as a field's entry. The last item has a record's or a list's entries.
const linear_entry = `[0,"linear","linear",null,false,[]]`

pub fn upgrade_all() {
  for key in Storage.keys(:unsent).filter(it => it.starts_with("stet-draft/")) {
    kept = Storage.get(:unsent, key) else continue

    // If it can't be stored, the form still lists what was entered, to copy.
    if upgraded(kept) is some(text) { _ = Storage.set_if_unchanged(:unsent, key, kept, text) }
  }
}

// It's none if there's nothing to change.
fn upgraded(kept: Str) -> Text? {
  var draft = try Tree.read_json(kept)
  (old_presets, old_changes) = (copy try draft.get("presets"), copy try draft.get("changes"))
  lacks_lines = (old_presets.json() + old_changes.json()).contains(old_fields.replace(`"`, `\"`))
  changes = if lacks_lines { with_lines(old_changes) } else { old_changes }
  lined_presets = if lacks_lines { with_lines(old_presets) } else { old_presets }
  presets = with_copy_from(lined_presets) else lined_presets
  if presets == old_presets and changes == old_changes { return none }

  // A draft's key ends with what its form began from.
  key = (try draft.get("key")?.as_text()).replace(old_presets.json(), presets.json())
  _ = draft.put("key", :text(key))
  _ = draft.put("presets", presets)
  _ = draft.put("changes", changes)
  draft.json()
}

// ## Linear lines for every point

fn with_lines(tree: Tree) -> Tree {
  match tree {
    :text(text) => :text(text.replace(old_fields, new_fields))
    :list(items) if items.size == 2 and items.all(is_field) =>
      :list(items + [Tree.read_json(linear_entry) else never])
    :list(items) => :list(items.map(with_lines))
    else => tree
  }
}

// Only a point is made of just two of these.
fn is_field(entry: Tree) -> Bool { entry is :list([_, _, _, _, _, :list([])]) }

// ## Nobody to copy from

const old_limit = `{"kind":"record","isOptional":true,"names":["points"]`
const new_limit = `{"kind":"record","isOptional":true,"names":["points","copy_from"]`

// How Stet keeps an optional that's none.
const none_entry = `[5,"","",null,false,[]]`

// Only the form for someone's first limit holds a whole Limit, as its one preset. This is none for
// any other.
fn with_copy_from(presets: Tree) -> Tree? {
  :list([:list([path, :text(description), was, now])]) = presets else return none
  fields = try (try description.strip_prefix(old_limit)).strip_suffix(ending)
  described = "{new_limit}{fields},{field_of("text", is_optional: true)}{ending}"
  :list([:list([path, :text(described), with_none(was), with_none(now)])])
}

// Each list in a record's entry has an item for each of its fields.
fn with_none(record: Tree) -> Tree {
  :list(items) = record else return record
  :list(items.map(item => match item {
    :list(fields) => :list(fields + [Tree.read_json(none_entry) else never])
    else => item
  }))
}
