import ./mend { Mend }
import ./model { PartCount, max_few_parts }
import ./samples { desk, report_of, rig }

fn mended(file: Str, max_indented: Size = max_indented_bytes) -> Text? {
  report = report_of(file)
  :lengths(lengths) = Mend.of(report) else return none
  write(file, report.tree, lengths, max_indented)
}

test "only the lengths change, and no field is added, dropped or moved" {
  file = [
    `{"parts":[{"cable_mm":LENGTH,"port":1,"parent":"<é\"\\/","name":"x","hub_model":null},`,
    `{"name":"<é\"\\/","hub_model":"H","min_cable_mm":7,"parent":"root","cable_mm":7}],`,
    `"bus":{"min_cable_mm":0,"budget_ps":100,"tier_limit":9223372036854775807,"cable_ps_per_m":1000},`,
    `"hub_models":[{"name":"H","ports":1,"delay_ps":0},{"name":"unused","ports":1,"delay_ps":1}],"name":"p"}`,
  ].join("")

  uploaded = each("", "\u{feff}\r\n")
    + file.replace("LENGTH", "500").replace("cable_mm", each("cable_mm", `\u0063able_mm`))
  expect mended(uploaded, max_indented: 0) == file.replace("LENGTH", "93")
}

test "the file is indented only if there's room for that" {
  indented = mended(rig()) else panic("there's a mend")
  expect indented.starts_with("\{\n  \"name\": \"Rig\",\n") and indented.ends_with("}\n")
  expect mended(rig(), max_indented: indented.size) == indented
  expect mended(rig(), max_indented: indented.size - 1)
    == indented.replace(" ", "").replace("\n", "")
}

test "a drawn plan's mended file is the same plan, with the fewest cables shortened" (
  seed: Int,
  size: PartCount,
) {
  drawn = each(model.draw_with_minimums(seed, size), model.draw_with_step(seed, size))
  file = mended(drawn.file(), max_indented: 0)
  expect (file is none) == not drawn.at_shortest().over_budget().is_empty()
  if file is some(written) {
    var changes = Map<Text, Int>()
    for i, piece in drawn.pieces {
      length = json.parse(written).at("parts").item(i).at("cable_mm").int()
      if length != piece.cable_mm { changes[piece.name] = length }
    }

    drawn.expect_mended_by(changes)
    if size <= max_few_parts { expect drawn.fewest_changes() == Int(changes.size) }
    expect json.equals(written, drawn.with_lengths(changes).file())
    expect written.size <= drawn.file().size
  }
}

test "no name makes a file with no blanks grow when it's mended" (name: plan.Name) {
  // Only what JSON insists on is escaped, so no spelling of the name is shorter.
  written = name.replace(`\`, `\\`).replace(`"`, `\"`)
  file = desk.replace(" ", "").replace("Desk", written)
  expect mended(file, max_indented: 0)?.size == file.size
}
