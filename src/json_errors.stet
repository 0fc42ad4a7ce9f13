// Words a mistake in a JSON file for the person who wrote it. The library's own messages are meant
// for logs, so they leave out any name that it doesn't know.
import json
import scan

const not_allowed = " isn't allowed here"

pub fn describe(error: json.Error, source: Str) -> Text {
  offset = error.offset else return "{error}"

  // Only its wording tells an unknown field from other mistakes. Any "Did you mean" comes last.
  (_, hint) = error.reason.unquoted().cut_text(not_allowed)
  if hint is some(ending) and field_before(source, offset) is some(field) {
    place = if error.logged_path().is_empty() { "" } else { "\"{error.logged_path()}\": " }
    line = scan.position(source, field.offset).line
    return "line {line}: {place}\"{field.name}\"{not_allowed}{ending}"
  }

  line = scan.position(source, offset).line
  if error.cause is :duplicate_name { return "line {line}: \"{error.path}\": {error.reason}" }
  "line {line}: {error}"
}

data Field { name: Text, offset: Size }

// The field whose value begins at `offset`. An error's own path cuts a long name short.
fn field_before(source: Str, offset: Size) -> Field? {
  before = (try source[..offset].trim_end().strip_suffix(":")).trim_end()

  // Any quote inside the name has a backslash in front of it, and the one that opens it doesn't.
  for at in reverse 1..before.size - 1 {
    if before[at] == '"' and before[at - 1] != '\\' {
      return Field { name: try json.unquote(before[at..]), offset: at }
    }
  }

  none
}
