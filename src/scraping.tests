// Reads a page's tables as a person sees them, for the other modules' tests.

// Returns the markup of each row after the headings, in the first table that opens with `tag`.
pub fn raw_rows(page: Str, tag: Str) -> List<Text> {
  after_start = page.cut_text(tag).1 else return []
  after_start.cut_text("</table>").0.split_text("<tr").map(row => "<tr{row}")[2..]
}

// Returns a row's cells, with a | between them and no tags.
pub fn cells(row: Str) -> Text {
  text = row.replace("<td", "|<td").split('<').map(piece => piece.cut('>').1 else "").join("")
  unescaped(text.split('|').map(cell => cell.trim())[1..].join("|"))
}

pub fn rows_of(page: Str, table_id: Str) -> List<Text> {
  raw_rows(page, "<table id=\"{table_id}\">").map(row => cells(row))
}

// Returns the new length of each cable that a mend's page lists, by its part's name.
pub fn new_lengths(page: Str) -> Map<Text, Int> {
  Map.of(rows_of(page, "changes"), row => {
    digits = row.split('|').last()?.trim_suffix(" mm").replace(",", "")
    (Text(row.cut('|').0), digits?.to_int() else panic("a row ends with a length"))
  })
}

// Returns the value of the first attribute with this name.
pub fn attribute(markup: Str, name: Str) -> Text {
  (markup.cut_text(" {name}=\"").1 else panic("there's no {name} in {markup}")).cut('"').0
}

fn unescaped(text: Str) -> Text {
  text
    .replace("&lt;", "<")
    .replace("&gt;", ">")
    .replace("&quot;", "\"")
    .replace("&#39;", "'")
    .replace("&amp;", "&")
}
