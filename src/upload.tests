import ./samples { file_of, in_section, items_of, Link, priced, Sketch }

const header = "ref,description,unit,quantity,rate"

fn refusal_of(file: [u8]) -> Text {
  _ = read_items(file) catch refusal { return refusal.public_message() }
  "accepted"
}

test "a spreadsheet's file is read, with its byte-order mark, spaces and empty rows" {
  file = "\u{feff}Rate, Ref ,Description,Unit,Quantity\r\n8.4, A ,Work,m,12.5\r\n,,,,\r\n"
  expect read_items(file) == [priced("A", 12.5, 8.40)]
}

test "the optional columns may be filled or blank" {
  file =
    "{header},cost,floor,ceiling,step,fixed,link\nA,Work,m,1,5,3,4,6,0.5,yes,x\nB,Work,m,1,5,,,,,,"
  filled = Item {
    ..priced("A", 1, 5),
    cost: 3,
    floor: 4,
    ceiling: 6,
    step: 0.5,
    is_fixed: true,
    link: "x",
  }

  expect read_items(file) == [filled, priced("B", 1, 5)]
}

test "a number is never rounded or guessed at" {
  numbers = each("1.0001,5", "1,5.001", "-1,5", "1,", `"1,500",5`, "1,10000000000", "1000000000,1")
  expect refusal_of("{header}\nA,Work,m,{numbers}").contains("line 2")
}

test "a file that can't be trusted is refused" {
  expect refusal_of("{header},flor\nA,Work,m,1,5,4") == "flor: column 6 has an unknown heading"
  expect refusal_of("{header},fixed\nA,Work,m,1,5,maybe").starts_with("fixed:")
  expect refusal_of("ref,description,unit,quantity\nA,Work,m,1").starts_with("rate:")
  expect refusal_of("{header}\nA,Work,m,1,500,5").contains("line 2")
  expect refusal_of(each(header, "")) == "the bill has no items"
  expect refusal_of([0xb3]) == "save the bill as CSV in UTF-8"
}

test "a ref can't look blank, and neither it nor a link can be too long" {
  (longest, too_long) = ("x".repeat(100), "x".repeat(101))
  expect refusal_of("{header},link\n{longest}\u{a0},Work,m,1,5,{longest}\u{a0}") == "accepted"
  expect refusal_of("{header},link\nA,Work,m,1,5,{too_long}")
    == "link: may have 100 bytes, on line 2"
  for ref in ["", "\u{a0}", too_long] {
    expect refusal_of("{header}\n{ref},Work,m,1,5") == "ref: must be 1 to 100 bytes, on line 2"
  }
}

test "only the start of a long unknown heading is sent back" {
  expect refusal_of("x".repeat(5000)) == "{"x".repeat(100)}: column 1 has an unknown heading"
}

test "a refusal is short, whichever cell is huge" {
  var rows = csv.rows(file_of([priced("A", 1, 5)]), ',')
  (row, column) = (each(0..rows.size), each(0..rows[0].size))
  rows[row][column] = each("x", "9", "é").repeat(20_000)
  refusal = refusal_of(rows.map(cells => cells.join(",")).join("\n"))
  expect refusal != "accepted" and refusal.size <= 200
}

test "any file is read or refused" (rest: Text) {
  _ = read_items("{header}\n{rest}") catch refusal { expect refusal.status == 400 }
}

test "a bill's limits, marks and links are read as they were written" (
  sketch: Sketch,
  more: List<Sketch>,
) {
  items = items_of(more + [sketch])
  expect read_items(file_of(items)) == items
}

table Unseen      | text: Str {
  space           | " "
  tab             | "\t"
  line_break      | "\r\n"
  no_break        | "\u{a0}"
  narrow          | "\u{202f}"
  ideographic     | "\u{3000}"
  zero_width      | "\u{200b}"
  direction_mark  | "\u{200e}"
  byte_order_mark | "\u{feff}"
}

data Padding { before: List<Unseen>, after: List<Unseen> }

fn Padding.around(self, label: Str) -> Text {
  (before, after) = (@before.map(unseen => unseen.text), @after.map(unseen => unseen.text))
  "\"{before.join("")}{label}{after.join("")}\""
}

test "what can't be seen around a ref or a link makes no difference" (
  first: (Padding, Link),
  more: List<(Padding, Link)>,
) {
  var file = "{header},link\n", items = List<Item>()
  for at, (padding, link) in [first] + more {
    name: item.Label? = if link is :alone { none } else { link.name }
    file.add("{padding.around("A {at}")},Work,m,1,5,{padding.around(name else "")}\n")
    file.add("{padding.around("")},,,,,\n")
    items.push(Item { ..priced("A {at}", 1, 5), link: name })
  }

  expect read_items(file) == items
}

data BlankCell { content: List<Unseen>, is_quoted: Bool }

fn BlankCell.written(self) -> Text {
  text = @content.map(unseen => unseen.text).join("")
  if @is_quoted or @content.has(:line_break) { "\"{text}\"" } else { text }
}

data EmptyRow { place: samples.Small, cells: List<BlankCell> }

fn with_empty_rows(take rows: List<Text>, empty_rows: [EmptyRow]) -> List<Text> {
  for empty in empty_rows {
    rows.insert(empty.place % (rows.size + 1), empty.cells.map(cell => cell.written()).join(","))
  }

  rows
}

// The lines inside B's description only look like empty rows.
const sound_rows: List<Text> = [
  `"ref",description,unit,quantity,rate`,
  "A,Work,m,1,5",
  "B,\"Door:\n \r\n,,,,\n\"\"\n\n\rhinges\",nr,2,7",
  "C,,,3,9",
]

test "adding empty rows never changes the bill that's read" (
  empty_rows: List<EmptyRow>,
  is_from_excel: Bool,
) {
  rows = with_empty_rows(sound_rows, empty_rows)
  file = if is_from_excel { "\u{feff}{rows.join("\r\n")}\r\n" } else { rows.join("\n") }
  items = read_items(file)
  expect items == read_items(sound_rows.join("\n"))
  expect items.map(item => item.work.description)
    == ["Work", "Door:\n \r\n,,,,\n\"\n\n\rhinges", ""]
}

test "empty rows change nothing in a refusal but its line, which counts them" (
  empty_rows: List<EmptyRow>,
) {
  faults: List<(Int, Text)> = [
    (0, "{header},Rate"),
    (0, "{header},rate"),
    (3, "D,x"),
    (3, ",,x"),
    (3, "D,Work,m,1,5,"),
    (3, ",,,,,,,x"),
    (3, "D,Work,m,1,five"),
    (3, `D,5" pipe,m,1,5`),
  ]

  for (at, faulty) in faults {
    var rows = copy sound_rows
    rows[at] = faulty
    (plain, spaced) = (rows.join("\n"), with_empty_rows(rows, empty_rows).join("\n"))
    (was, now) = (line_of(faulty, plain), line_of(faulty, spaced))
    expect refusal_of(plain).contains(was)
    expect refusal_of(spaced) == refusal_of(plain).replace(was, now)
  }
}

fn line_of(row: Str, file: Str) -> Text { "line {file.cut_text(row).0.count("\n") + 1}" }

test "an empty row may have 1,000 cells, and empty rows alone are no bill" {
  (widest, bill) = (",".repeat(999), "{header}\nA,Work,m,1,5")
  expect refusal_of("{widest}\n{bill}\n{widest}") == "accepted"
  expect refusal_of("{widest},\n{bill}").contains("line 1")
  expect refusal_of("{bill}\n{widest},").contains("line 3")
  expect refusal_of(each(" \n,,", ",,\n{header}\n ")) == "the bill has no items"
}

test "a section's name is trimmed as a link is" (padding: Padding, name: Link) {
  section: item.Label? = if name is :alone { none } else { name.name }
  expect read_items("{header},section\nA,Work,m,1,5,{padding.around(section else "")}")
    == [in_section(section, priced("A", 1, 5))]
}

test "a section's name may have 100 bytes" {
  file = "{header},section\nA,Work,m,1,5,{"é".repeat(50)}"
  expect refusal_of("{file}\u{a0}") == "accepted"
  expect refusal_of("{file}x") == "section: may have 100 bytes, on line 2"
}

test "numbers of any size are read exactly" (drawn: Item) {
  item = Item { ..drawn, work: priced("A", drawn.work.quantity, 0).work, link: none }
  expect read_items(file_of([item])) == [item]
}
