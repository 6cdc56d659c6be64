// Words each refusal of the route or the samples, so that the planner can find what's wrong.
import cli
import json
import printf
import system
import ./route
import ./upgrade

// Which of the two files was being read.
pub type Input = route | samples

// `source` is the file's contents.
pub fn bad_json(input: Input, file: cli.File, source: [u8], e: json.Error) -> LogLine {
  message = match input {
    :route => field_message(e)
    :samples => region_message(e, source) else field_message(e)
  }

  "{file}: {message}"
}

pub fn bad_upgrade(route_file: cli.File, e: upgrade.BadUpgrade) -> LogLine {
  place = "hops[{e.hop}].upgrades[{e.upgrade}].{e.fault.field}"
  "{route_file}: {place}, in upgrade {e.name}: {e.fault.message}"
}

pub fn unknown_region(samples_file: cli.File, e: route.UnknownRegion) -> LogLine {
  "{samples_file} has no region {e.region}, which hop {e.hop} is in"
}

// The JSON reader's usual message leaves out any name that the planner chose, such as an unknown
// field's. An upgrade is refused by its place and field, so there the name is given.
fn field_message(e: json.Error) -> LogLine {
  if is_in_upgrade(e.path) { system.unquoted_line(e.public_message()) } else { "{e}" }
}

fn is_in_upgrade(path: Str) -> Bool { path.starts_with("hops[") and path.contains("].upgrades[") }

// The usual message, with the region's name where it has a star, as in "regions.*.years". This is
// none if the fault isn't inside a region.
fn region_message(e: json.Error, source: [u8]) -> LogLine? {
  if not e.path.starts_with("regions.") { return none }

  // The error's own path won't do for the name, since it cuts a long one short and leaves its
  // escapes in.
  name = printf.replace_control_chars(try region_at(try e.offset, try source.utf8()))
  place = e.logged_path().trim_prefix("regions.").trim_prefix("*")
  system.unquoted_line("\"regions.{name}{place}\": {e.reason}")
}

// The name of the region that holds this byte of a samples file.
fn region_at(offset: Size, text: Str) -> Text? {
  var fields = json.Parts.of(text.trim_prefix("\u{feff}"))
  some(("regions", regions_text)) = fields.next_member() else return none

  // A `Parts` only tells how much of its text is still unread, so each end is counted back from the
  // end of what holds it. Like `offset`, these count any byte-order mark.
  end_of_regions = text.size - fields.bytes_left()
  var regions = json.Parts.of(regions_text)
  while regions.next_member() is some((name, _)) {
    end_of_region = end_of_regions - regions.bytes_left()
    if offset < end_of_region { return name }
  }

  none
}
