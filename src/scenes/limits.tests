// The limits on an upload's size, and on how often an address may upload.
import json
import server/scenarios { Reply, anonymous, wait }
import ../samples { desk, example }
import ../scraping { rows_of }
import ./helpers { start_plan, stored_revisions, upload, with_server }

with scenarios

// Desk with no blanks, filled with unused hub models and a longer name until it has `size` bytes.
fn desk_of_size(size: Int) -> Text {
  compact = desk.replace(" ", "")
  unused = `{"name":"m00000","ports":1,"delay_ps":0},`
  room = size - compact.size
  models = List.filled_by(room / unused.size, i => unused.replace("00000", i.zero_pad(5)))
  compact
    .replace(`"hub_models":[`, `"hub_models":[` + models.join(""))
    .replace("Desk", "Desk" + "k".repeat(room % unused.size))
}

// Sends a form with a note before its file. It's written by hand, since `multipart.encode` refuses
// some file names that a browser would send, such as one that ends with a backslash.
fn upload_with_note(path: Str, file: Str, file_name: Str, note_bytes: Size) -> Reply {
  lines: List<Text> = [
    "--edge",
    `Content-Disposition: form-data; name="note"`,
    "",
    "n".repeat(note_bytes),
    "--edge",
    "Content-Disposition: form-data; name=\"plan\"; filename=\"{file_name.replace(`"`, "%22")}\"",
    "Content-Type: application/json",
    "",
    file,
    "--edge--\r\n",
  ]

  anonymous()
    .with_header("content-type", "multipart/form-data; boundary=edge")
    .call_with_bytes("POST", path, lines.join("\r\n"))
}

type FileName = Text where 1 <= it.size <= 255 and not it.chars.any(c => c.is_unsafe_to_print())
type Gap = Int where 0 <= it <= 1_000
type NoteBytes = Int where 0 <= it <= 100_000

test "a file of 1,000,000 bytes is stored, and so is its mended file, but not one more byte" {
  with_server(() => {
    file = desk_of_size(1_000_000)
    expect file.size == 1_000_000
    address = "{start_plan(file, file_name: "n".repeat(255))}/revisions"
    first = "{address}/1"
    expect rows_of(anonymous().get("{first}/mend").body, "changes")
      == ["camera|desk|9,001 mm|8,615 mm"]

    mended = anonymous().get("{first}/mended.json").body
    expect upload(address, mended, file_name: "plan revision 1 mended.json").header("location")
      == "{address}/2"
    expect anonymous().get("{address}/2").contains("Accepted")

    for path in ["/plans", address] {
      expect upload(path, "{file} ", file_name: "p").status() == 413
    }

    expect stored_revisions() == 2
  })
}

test "only the file's own size decides whether it's too large" (
  file_name: FileName,
  gap: Gap,
  note_bytes: NoteBytes,
) {
  set_time_limit(120s)
  with_server(() => {
    for path in ["/plans", "{start_plan()}/revisions"] {
      for (size, status) in [(1_000_000 - gap, 303), (1_000_001 + gap, 413)] {
        expect upload_with_note(path, desk.pad_end(size), file_name, note_bytes).status() == status
      }
    }

    expect stored_revisions() == 3
  })
}

test "the rest of a form may be nearly as large as a file, but not twice that" {
  with_server(() => {
    expect upload_with_note("/plans", desk, "plan.json", note_bytes: 2_000_000).status() == 413
    expect stored_revisions() == 0
    expect upload_with_note("/plans", desk, "plan.json", note_bytes: 900_000).status() == 303
    expect stored_revisions() == 1
  })
}

test "a file's name may have backslashes and quotes" {
  with_server(() => {
    file_name = each(`\`, `a\\b`, `a\"`, "%22")
    expect upload_with_note("/plans", desk, file_name, note_bytes: 0).status() == 303
  })
}

test "a mended file is only indented if it then has at most 990,000 bytes" {
  with_server(() => {
    // Indenting takes each unused model from 41 bytes to 75.
    for (size, is_indented) in [(541_000, true), (542_000, false)] {
      address = upload("/plans", desk_of_size(size)).header("location")
      mended = anonymous().get("{address}/mended.json").body
      expect 985_000 < json.pretty(json.parse(mended).tree().json()).size < 1_000_000
      expect mended.has('\n') == is_indented
    }
  })
}

test "an address may upload 1,000 files an hour, counting revisions and refused files" {
  set_time_limit(120s)
  with_server(() => {
    address = start_plan()
    for _ in 0..998 { expect upload("/plans", "no plan").status() == 422 }
    expect upload("{address}/revisions", example).status() == 303

    wait(59m, jumps: 2)
    for path in ["/plans", "{address}/revisions"] {
      reply = upload(path, example)
      expect reply.status() == 429 and reply.contains("<h1>Error 429</h1>")
    }

    expect stored_revisions() == 2
    expect anonymous().get("{address}/revisions/2").status() == 200

    wait(2m, jumps: 2)
    expect upload("{address}/revisions", example).header("location") == "{address}/revisions/3"
  })
}
