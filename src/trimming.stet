// Reads the names that people type: refs, links and the names of sections. Each is trimmed before
// it's measured or compared, but requests differ over one that's then blank or over 100 bytes.
//
//   Where it's typed                        | Blank              | Too long
//   An upload's ref                         | 400                | 400
//   An upload's link or section             | The item has none  | 400
//   A mark's ref                            | See `in_mark`      | 400
//   A dry run's section or balancing item   | 422, as unknown    | 422, as unknown
import unicode
import ./item { Label }

// Pasted text often ends in a space that can't be seen, and labels that look alike have to match.
pub fn trimmed(typed: Str) -> Str {
  unicode.trim_where(typed, char => char.is_space() or unicode.is_default_ignorable(char))
}

pub fn looks_blank(typed: Str) -> Bool { trimmed(typed).is_empty() }

// Returns none if what was typed is blank or too long.
fn read_label(typed: Str) -> Label? { Label.of(trimmed(typed)) }

pub type RefCell = Text where read_label(it) is not none, "must be 1 to 100 bytes"

pub fn in_ref_cell(cell: RefCell) -> Label { read_label(cell) else panic("a RefCell has a label") }

pub type NameCell = Text where trimmed(it).size <= 100, "may have 100 bytes"

pub fn in_name_cell(cell: NameCell?) -> Label? { read_label(try cell) }

pub type MarkRef = Text where 1 <= in_mark(it).size <= 100, "must have 1 to 100 bytes"

// A blank ref is left as it was typed. So up to 100 bytes of spaces get a 422 that quotes them as
// an unknown ref, and an empty ref or a longer blank one gets a 400.
pub fn in_mark(typed: Str) -> Str {
  ref = trimmed(typed)
  if ref.is_empty() { typed } else { ref }
}

// There's no limit here. No bill has a blank or overlong name, so pricing refuses it as unknown.
pub fn in_dry_run(typed: Str) -> Text { trimmed(typed) }
