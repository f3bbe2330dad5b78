// The profile in examples/, and ways for a test to say just how its own differs.
import json

const source: [u8] = embed "../examples/profile.json"

pub type ProfileJson { tree: json.Tree }

pub fn profile() -> ProfileJson { ProfileJson { tree: parsed(source) } }

fn parsed(text: [u8]) -> json.Tree { json.parse(text).tree() }

pub fn ProfileJson.text(self) -> Text { @tree.json() }

// `path` has dots between its keys, as in "repairs.split", and `value` is JSON.
pub fn ProfileJson.with_value(take self, path: Str, value: Str) -> ProfileJson {
  if not @tree.put_at(path.split('.').list(), parsed(value)) { panic("no such path") }
  self
}

pub fn ProfileJson.with_record_equations(take self, equations: [Str]) -> ProfileJson {
  @with_value("record_equations", "[{equations.map(each => json.quote(each)).join(",")}]")
}

pub fn ProfileJson.with_extra_sale_equations(take self, equations: [Str]) -> ProfileJson {
  for each in equations {
    if not @tree.push_at(["sale_equations"], :text(each)) { panic("it has sale equations") }
  }

  self
}

pub fn ProfileJson.without_repairs(take self) -> ProfileJson {
  @with_value("repairs", `{"max_price_change": {}}`)
}

pub fn ProfileJson.without_digits_or_splits(take self) -> ProfileJson {
  for key in ["max_price_decimals", "split"] {
    _ = @tree.remove_at(["repairs", key]) else panic("it permits both")
  }

  self
}
