// Writes a plan's file again, with new lengths for its cables.
import json
import ./plan { Millimeters, Part, Plan }
import ./tree { Tree }

// `tree` is the file's own, and `lengths` has a cable for each of its nodes. The result is indented
// if it then has at most `room` bytes. Otherwise it has no blanks, so shorter cables can't make it
// larger than `file`.
pub fn write(file: Str, tree: Tree, lengths: [Millimeters], room: Size) -> Text {
  require lengths.size == tree.nodes.size

  mended = with_lengths(plan.parse(file), tree, lengths)

  // Encoding the Plan instead would add or drop the fields that have their defaults.
  var document = json.parse(file).tree()
  for i, part in mended.parts {
    _ = document.put_at(["parts", "{i}", "cable_mm"], :number(json.Number.from_int(part.cable_mm)))
  }

  compact = document.json()
  indented = "{json.pretty(compact)}\n"
  written = if indented.size <= room { indented } else { compact }
  if plan.parse(written) != mended { panic("the file that's written is the mended plan") }
  written
}

fn with_lengths(original: Plan, tree: Tree, lengths: [Millimeters]) -> Plan {
  parts = original.parts.map(part => {
    at = tree.nodes.find_where(node => node.part.name == part.name)
      else panic("the tree has every part")
    Part { ..part, cable_mm: lengths[at] }
  })

  Plan { ..original, parts }
}
