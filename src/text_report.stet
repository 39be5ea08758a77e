// Lays out the reports for a person to read.
import printf
import time
import ./evidence
import ./report { ReportItem, Report, Status }
import ./unused { Unused }

pub fn render(reports: [Report], today: time.Date) -> Text {
  // Each release has one section, and a blank line comes between two.
  claim if reports.size > 0 {
    result.bytes
      == section(reports[0], today).bytes
        + reports[1..].flat_map(it => ['\n'] + section(it, today).bytes)
  }

  var text = section(reports.first() else return "", today)
  for it in reports[1..] { text.add("\n{section(it, today)}") }
  text
}

fn section(release: Report, today: time.Date) -> Text {
  // After its first line, it's one group for each status, of just the items that have that status.
  // The unused decisions come last.
  claim result.bytes
    == tally(release).bytes
      + Status.all.flat_map(status => group(status, release.with_status(status), today).bytes)
      + unused_group(release.unused else []).bytes

  var text = tally(release)
  for status in Status.all { text.add(group(status, release.with_status(status), today)) }
  text.add(unused_group(release.unused else []))
  text
}

fn tally(release: Report) -> Text {
  has_decisions = release.unused is not none
  counts = Status.all
    .filter(status => has_decisions or status is not :deferred)
    .map(status => "{release.items.count(item => item.basis.status() == status)} {status.label}")
  line(0, "{release.release}: {counts.join(", ")}")
}

fn group(status: Status, items: [ReportItem], today: time.Date) -> Text {
  // Each item is printed once, under the status's label.
  claim result.bytes
    == if items.size == 0 {
      []
    } else {
      "\n  {status.label}\n".bytes + items.flat_map(item => entry(item, today).bytes)
    }

  if items.is_empty() { return "" }
  var text = "\n  {status.label}\n"
  for item in items { text.add(entry(item, today)) }
  text
}

fn entry(item: ReportItem, today: time.Date) -> Text {
  // An item is its heading, and then all of its evidence.
  claim result.bytes
    == line(4, heading(item, today)).bytes
      + evidence.lines(item).flat_map(reason => line(6, reason).bytes)

  var text = line(4, heading(item, today))
  for reason in evidence.lines(item) { text.add(line(6, reason)) }
  text
}

fn unused_group(decisions: [Unused]) -> Text {
  if decisions.is_empty() { return "" }
  var text = "\n  unused decisions\n"
  for it in decisions {
    (title, why) = evidence.of_unused(it)
    text.add(line(4, title) + line(6, why))
  }

  text
}

fn heading(item: ReportItem, today: time.Date) -> Text {
  claim result.starts_with(item.advisory.id)

  var text = copy item.advisory.id
  if not item.basis.status().is_closed {
    age = item.age_in_days(today)
    text.add(
      if age < 0 {
        ", dated {item.advisory.published}"
      } else {
        ", {age.with_noun("day", "days")} old"
      }
    )
  }

  if item.advisory.state is :active(details) and not details.summary.is_blank() {
    text.add(": {details.summary.words().list().join(" ")}")
  }

  text
}

// The servers' text mustn't be able to forge a line, or to control the terminal.
fn line(indent: Size, text: Str) -> Text {
  claim result.size > indent and result.bytes.last() == '\n'
  claim every at in 0..result.size - 1 { result[at] >= ' ' and (at >= indent or result[at] == ' ') }
  claim result == "{" ".repeat(indent)}{text}\n"
    or text.chars.remaining().any(c => c.is_unsafe_to_print())

  "{" ".repeat(indent)}{printf.replace_control_chars(text)}\n"
}
