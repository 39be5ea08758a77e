// Splits a change log in Debian's layout into uploads and their items.
import time

pub data Upload { package: Text, version: Text, date: time.Date }

// The start of an item, or one of its sub-items, which keeps its "- " or "+ ", and has "- " for a
// "* ". Its lines are joined by single spaces. `parent` is the position in the item of the bullet
// that it's indented under.
pub data Bullet { text: Text, indent: Int, parent: Size? = none }

// Each item is its bullets, in the order that they're written.
pub data Entry {
  upload: Upload,
  items: List<List<Bullet>>,
  follows_gap: Bool = false,  // it's the oldest that's left in a log that has been trimmed
}

pub data Malformed { problem: Text }

// An entry whose signature hasn't come yet.
data Draft {
  package: Text,
  version: Text,
  items: List<List<Bullet>> = [],
  star_indent: Int? = none,  // the last item's, if it begins with a "*"
}

const tab_width = 8

const trimmed_mark = "# Older entries have been removed"

const months: List<Text> = [
  "jan", "feb", "mar", "apr", "may", "jun", "jul", "aug", "sep", "oct", "nov", "dec",
]

// Returns the entries that led up to this version, newest first. Later ones aren't published, so
// they're left out.
pub fn history_of(package: Str, version: Str, log: Str) -> List<Entry> {
  claim if succeeds {
    result.size > 0 and result[0].upload.package == package and result[0].upload.version == version
  }

  // No older entry is left out.
  claim if succeeds {
    parse(log) returns all and result.size <= all.size and result == all[all.size - result.size..]
  }

  var entries = parse(log)
  published = entries.find_where(entry => {
    entry.upload.package == package and entry.upload.version == version
  }) else fail Malformed { problem: "it has no entry for that version" }

  entries.split_off(published)
}

// A line that has no place in the layout is refused, since it could be the one that drops a fix.
fn parse(log: Str) -> List<Entry> {
  lines = log.lines()
  var entries = List<Entry>(), draft: Draft? = none
  for index, line in lines {
    if line.is_blank() or line.starts_with("#") or line.starts_with("vim:") { continue }
    if draft is none and ends_entries(line) { break }

    edit current = draft else {
      draft = read_heading(line) else fail malformed(index, "isn't an entry's heading")
      continue
    }

    if line.starts_with(" -- ") {
      date = read_signature(line) else fail malformed(index, "doesn't end with a date")
      upload = Upload { package: current.package, version: current.version, date }
      entries.push(Entry { upload, items: current.items })
      draft = none
    } else if line[0].is_space() {
      current.add_line(line)
    } else {
      fail malformed(index, "should be indented")
    }
  }

  if draft is not none {
    fail Malformed { problem: "it ends in the middle of an entry" }
  }

  if not entries.is_empty() {
    entries[entries.size - 1].follows_gap = lines.any(line => line.starts_with(trimmed_mark))
  }

  entries
}

// The layout allows free text after these lines.
fn ends_entries(line: Str) -> Bool {
  plain = line.trim().lower_ascii()
  plain == "old changelog:" or plain == "local variables:"
}

fn malformed(index: Size, problem: Str) -> Malformed {
  Malformed { problem: "line {index + 1} {problem}" }
}

// Reads "zlib (1.2.11-2) stable; urgency=high".
fn read_heading(line: Str) -> Draft? {
  (package, some(rest)) = line.cut_text(" (") else return none
  (version, some(after)) = rest.cut(')') else return none
  if package.has(' ') or not after.has(';') { return none }
  Draft { package, version }
}

// Reads " -- Ann <ann@example.org>  Mon, 04 Jan 2027 10:00:00 +0000".
fn read_signature(line: Str) -> time.Date? {
  (weekday, rest) = (try line.cut_last('>').1).cut(',')
  [day, month_name, year, ..] = (rest else weekday).words().list() else return none
  month = try months.find(month_name.first_bytes(3).lower_ascii())
  time.Date.of(try year.to_int(), month + 1, try day.to_int())
}

fn Draft.add_line(edit self, line: Str) {
  (text, indent) = (line.trim(), indent_of(line))
  is_inner_star = line.trim_start().starts_with("* ") and indent > (@star_indent else indent)
  if (text.starts_with("* ") and not is_inner_star) or is_author(text) or @items.is_empty() {
    @items.push([Bullet { text: text.trim_prefix("* ").trim(), indent }])
    @star_indent = if text.starts_with("* ") { indent } else { none }
    return
  }

  edit bullets = @items[@items.size - 1]
  if is_inner_star or is_sub_item(line.trim_start()) {
    marked: Text = if is_inner_star { text.replace_first("*", "-") } else { text }
    bullets.push(Bullet { text: marked, indent, parent: parent_for(indent, bullets) })
  } else {
    bullets[bullets.size - 1].text.add(" {text}")
  }
}

fn is_sub_item(text: Str) -> Bool { text.starts_with("- ") or text.starts_with("+ ") }

fn indent_of(line: Str) -> Int {
  var column = 0
  for byte in line.bytes {
    if not byte.is_space() { break }
    column = if byte == '\t' { (column + 1).round_up(tab_width) } else { column + 1 }
  }

  column
}

// Returns the bullet that the item's next sub-item is under. Many logs put sub-items level with the
// item's "*", so those are under it too.
fn parent_for(indent: Int, bullets: [Bullet]) -> Size? {
  var candidate = Size.of(bullets.size - 1)
  while candidate is some(at) {
    outer = bullets[at]
    if outer.indent < indent or (outer.indent == indent and not is_sub_item(outer.text)) { break }
    candidate = outer.parent
  }

  candidate
}

// Returns the positions of the bullets that this one is under, outermost first.
pub fn above(at: Size, bullets: [Bullet]) -> List<Size> {
  var positions = List<Size>()
  while bullets[positions.last() else at].parent is some(parent) { positions.push(parent) }
  positions.reversed()
}

// Returns the positions of the bullets that are under this one, at any depth.
pub fn below(at: Size, bullets: [Bullet]) -> List<Size> {
  var positions = List<Size>()
  for later in at + 1..bullets.size {
    parent = bullets[later].parent else break
    if parent < at { break }
    positions.push(later)
  }

  positions
}

// A line such as "[ Ann ]" heads one person's items.
fn is_author(line: Str) -> Bool { line.starts_with("[ ") and line.ends_with(" ]") }
