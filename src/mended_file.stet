// Writes a plan's file again, with new lengths for its cables.
import json
import ./plan { Millimeters, Part, Plan }
import ./tree { Tree }

// The limit of 1,000,000 bytes on an upload once counted its form too, and this left 10,000 for
// that. It stays, since changing it would change the downloads of revisions that are stored.
const max_indented_bytes = 990_000

// The plans are the same, including the order of their parts, except that each of the tree's parts
// has the cable that `lengths` gives it.
spec fn differs_by(mended: Plan, original: Plan, tree: Tree, lengths: [Millimeters]) -> Bool {
  mended == Plan { ..original, parts: mended.parts }
    and mended.parts.size == original.parts.size
    and every i, part in mended.parts {
      was = original.parts[i]
      (part.name, part.hub_model, part.parent, part.port, part.min_cable_mm)
          == (was.name, was.hub_model, was.parent, was.port, was.min_cable_mm)
        and every at, node in tree.nodes {
          if node.part == was { lengths.get(at) == part.cable_mm }
        }
    }
}

// `tree` is the file's own, and `lengths` has a cable for each of its nodes. The result is indented
// if it then has at most `max_indented` bytes. Otherwise it has no blanks, so shorter cables can't
// make it larger than `file`.
pub fn write(
  file: Str,
  tree: Tree,
  lengths: [Millimeters],
  max_indented: Size = max_indented_bytes,
) -> Text {
  require lengths.size == tree.nodes.size

  // This holds because the file is read back on every call.
  claim if succeeds {
    plan.parse(file) returns original
      and plan.parse(result) returns reread
      and differs_by(reread, original, tree, lengths)
  }

  mended = with_lengths(plan.parse(file), tree, lengths)

  // Encoding the Plan instead would add or drop the fields that have their defaults.
  var document = json.parse(file).tree()
  for i, part in mended.parts {
    _ = document.put_at(["parts", "{i}", "cable_mm"], :number(json.Number.from_int(part.cable_mm)))
  }

  compact = document.json()
  indented = "{json.pretty(compact)}\n"
  written = if indented.size <= max_indented { indented } else { compact }
  if plan.parse(written) != mended { panic("the file that's written is the mended plan") }
  written
}

fn with_lengths(original: Plan, tree: Tree, lengths: [Millimeters]) -> Plan {
  claim differs_by(result, original, tree, lengths)

  parts = original.parts.map(part => {
    at = tree.nodes.find_where(node => node.part.name == part.name)
      else panic("the tree has every part")
    Part { ..part, cable_mm: lengths[at] }
  })

  Plan { ..original, parts }
}
