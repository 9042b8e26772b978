// The format of a plan file.
import json { Json }
import scan

// The limits are far beyond any real bus.
pub const max_parts = 2_000
pub const max_cable_mm = 1_000_000_000
const max_ps_per_m = 1_000_000
const max_hub_ps = 1_000_000_000_000

// They keep every delay inside an Int, when it's counted in femtoseconds. A millimeter of cable at
// a picosecond per meter takes exactly one.
pub const max_cable_fs = max_cable_mm * max_ps_per_m
pub const max_part_fs = max_cable_fs + max_hub_ps * 1_000
pub const max_path_fs = max_parts * max_part_fs

// This has room for the most parts with the longest names. It counts the file as it's uploaded, and
// a packed row can be a third larger. Lowering it would keep larger stored files from unpacking.
pub const max_file_bytes = 1_000_000

pub type Millimeters = Int where 0 <= it <= max_cable_mm
pub type StepMillimeters = Int where 1 <= it <= max_cable_mm
pub type PicosecondsPerMeter = Int where 1 <= it <= max_ps_per_m
pub type HubPicoseconds = Int where 0 <= it <= max_hub_ps
pub type NonNegative = Int where it >= 0
pub type Positive = Int where it >= 1

pub type Name = Text
  where is_name(it), "must be 1 to 64 bytes of printable text, with no space at either end"

fn is_name(text: Str) -> Bool {
  1 <= text.size <= 64 and text == text.trim() and not text.chars.any(c => c.is_unsafe_to_print())
}

pub data Bus {
  budget_ps: NonNegative,
  tier_limit: NonNegative,
  cable_ps_per_m: PicosecondsPerMeter,
  min_cable_mm: Millimeters = 0,       // For each part that gives none.
  cable_step_mm: StepMillimeters = 1,  // A mend's new lengths are multiples of this.
}

pub data HubModel { name: Name, ports: Positive, delay_ps: HubPicoseconds }

// The `parent` of the part that's plugged into the root port.
pub const root_name = "root"

// A hub or a device, along with the cable that leads to it from a port of its parent.
pub data Part {
  name: Name,
  hub_model: Name? = none,  // A device has none.
  parent: Name,
  port: Positive = 1,
  cable_mm: Millimeters,
  min_cable_mm: Millimeters?? = none,  // The inner none is a null, which is refused.
}
  where min_cable_mm is none or (min_cable_mm is some(some(least)) and least <= cable_mm),
    "must have a min_cable_mm from 0 to its cable_mm, or leave it out"

// The least that this part's cable can be shortened to, which is the first multiple of the step
// from its minimum up. It's the cable's own length, if that multiple is no shorter.
pub fn Part.shortest_mm(self, bus: Bus) -> Millimeters {
  minimum = if @min_cable_mm is some(some(own)) { own } else { bus.min_cable_mm }
  min(minimum.round_up(bus.cable_step_mm), @cable_mm)
}

pub type Parts = List<Part> where 1 <= it.size <= max_parts, "must have 1 to 2,000 entries"

pub data Plan is Json { name: Name, bus: Bus, hub_models: List<HubModel> = [], parts: Parts }

// Why a file isn't a plan, in words for the engineer who wrote it.
pub data Unreadable { message: Text }

// An unknown field is refused, since a misspelled "hub_model" would turn a hub into a device.
pub fn parse(file: Str) -> Plan {
  // The plan is what the JSON says, and no JSON that stands for a plan is refused.
  claim if succeeds { json.means_strictly(json.unmarked(file), result) }
  claim every meant: Plan {
    if json.means_strictly(json.unmarked(file), meant) { succeeds }
  }

  json.decode_strict<Plan>(file) catch e {
    line = e.offset.map(at => "Line {scan.position(file, at).line}: ") else ""
    part = part_with_bad_minimum(file, e.path).map(name => " (the part “{name}”)") else ""
    fail Unreadable { message: "{line}{e}{part}" }
  }
}

// The name of the part whose minimum was refused at `path`, if that's the fault and the name can be
// read. A minimum that doesn't fit its cable is reported at the part itself, as in "parts[2]".
fn part_with_bad_minimum(file: Str, path: Str) -> Name? {
  index = try path.trim_suffix(".min_cable_mm").strip_prefix("parts[")?.strip_suffix("]")?.to_int()
  document = json.parse(file) catch _ { return none }
  Name.of(try document.at("parts").item(index).at("name").as_text())
}
