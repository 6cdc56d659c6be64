// Words the refusal of a JSON file, so that the planner can find what's wrong in it.
import json
import printf
import system

// The usual message leaves out any name that the planner chose. An upgrade's has to give an unknown
// field's name, and a region's has to give its own.
pub fn message(e: json.Error, source: [u8]) -> LogLine {
  if e.path.starts_with("hops[") and e.path.contains("].upgrades[") {
    return system.unquoted_line(e.public_message())
  }

  region = region_at_fault(e, source) else return "{e}"
  name = printf.replace_control_chars(region)
  place = e.logged_path().trim_prefix("regions.").trim_prefix("*")
  system.unquoted_line("\"regions.{name}{place}\": {e.reason}")
}

// The name is looked up in the file, since the error's path cuts a long one short and leaves its
// escapes in.
fn region_at_fault(e: json.Error, source: [u8]) -> Text? {
  if not e.path.starts_with("regions.") { return none }
  offset = try e.offset
  text = try source.utf8()
  var fields = json.Parts.of(text.trim_prefix("\u{feff}"))
  some(("regions", regions_text)) = fields.next_member() else return none
  var regions = json.Parts.of(regions_text)
  while regions.next_member() is some((name, _)) {
    end = text.size - fields.bytes_left() - regions.bytes_left()
    if offset < end { return name }
  }

  none
}
