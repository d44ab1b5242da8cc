// Stet puts a kept form back only if its records still have the same fields. So this converts the
// forms that were left unfinished before a field was added.
import json { Tree }
import ./kept_form { KeptForm, field_type, list_type, record_type }

pub fn upgrade_all() {
  for key in Storage.keys(:unsent).filter(it => it.starts_with("stet-draft/")) {
    kept = Storage.get(:unsent, key) else continue

    // If it can't be stored, the form still lists what was entered, to copy.
    if upgraded(kept) is some(text) { _ = Storage.set_if_unchanged(:unsent, key, kept, text) }
  }
}

// The conversions run oldest first, and each leaves alone a form that doesn't need it.
fn upgraded(kept: Str) -> Text? {
  kept_form.converted(kept, form => with_copy_from(with_lines(form)))
}

// ## A point gained `lines`, which are Linear in an old form

const number = field_type("number")
const point_before = record_type([("hertz", number), ("strength", number)])

const point_with_lines =
  record_type([("hertz", number), ("strength", number), ("lines", field_type("parsed"))])

fn with_lines(form: KeptForm) -> KeptForm {
  if not form.has_type(point_before) { return form }
  KeptForm { presets: add_lines(form.presets), changes: add_lines(form.changes) }
}

// Only a point is made of just two fields.
fn add_lines(tree: Tree) -> Tree {
  match tree {
    :text(text) => :text(text.replace(point_before, point_with_lines))
    :list(items) if items.size == 2 and items.all(kept_form.is_field_entry) =>
      :list(items + [kept_form.field_entry("linear")])
    :list(items) => :list(items.map(add_lines))
    else => tree
  }
}

// ## A limit's form gained `copy_from`, which is nobody in an old form

const points = list_type(point_with_lines)
const limit_before = record_type([("points", points)], is_optional: true)

const limit_with_copy_from = record_type(
  [("points", points), ("copy_from", field_type("text", is_optional: true))],
  is_optional: true,
)

// Only the form for someone's first limit keeps the whole record, as its one preset.
fn with_copy_from(form: KeptForm) -> KeptForm {
  :list([:list([path, :text(description), before, now])]) = form.presets else return form
  if description != limit_before { return form }
  entries = [before, now].map(entry => kept_form.with_field(entry, kept_form.none_entry()))
  KeptForm { ..form, presets: :list([:list([path, :text(limit_with_copy_from)] + entries)]) }
}
