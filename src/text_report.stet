// Lays out the reports for a person to read.
import printf
import time
import ./evidence
import ./report { Item, Report, Status }

pub fn render(reports: [Report], today: time.Date) -> Text {
  reports.map(it => section(it, today)).join("\n")
}

fn section(release: Report, today: time.Date) -> Text {
  var counts = List<Text>(), body = ""
  for status in Status.all {
    items = release.with_status(status)
    counts.push("{items.size} {status.label}")
    if not items.is_empty() { body.add("\n  {status.label}\n") }
    for item in items {
      body.add(line(4, heading(item, today)))
      for reason in evidence.lines(item) { body.add(line(6, reason)) }
    }
  }

  line(0, "{release.release}: {counts.join(", ")}") + body
}

fn heading(item: Item, today: time.Date) -> Text {
  var text = copy item.advisory.id
  if not item.basis.status().is_closed {
    age = item.age_in_days(today)
    text.add(
      if age < 0 {
        ", dated {item.advisory.published}"
      } else {
        ", {age.with_noun("day", "days")} old"
      }
    )
  }

  if item.advisory.state is :active(details) and not details.summary.is_blank() {
    text.add(": {details.summary.words().list().join(" ")}")
  }

  text
}

// The servers' text mustn't be able to forge a line, or to control the terminal.
fn line(indent: Size, text: Str) -> Text {
  "{" ".repeat(indent)}{printf.replace_control_chars(text)}\n"
}
