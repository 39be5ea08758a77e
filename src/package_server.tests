import web
import ./advisory { Change, Details, Range }
import ./helpers { date, log_of }

fn advisories_from(first_date: Str) -> Advisories {
  range = Range { project: "zlib", introduced: none, end: :unfixed }
  details = Details { summary: "", aliases: [], ranges: [range] }
  var advisories = Advisories()
  advisories.apply(Change { id: "CVE-1", date: date(first_date), state: :active(details) })
  advisories
}

fn contents_from(replies: List<web.SendResult>) -> Contents {
  advisories = advisories_from("2026-01-01")
  var http = web.FakeHttp { replies }
  with Http = edit http {
    contents(service.at("https://packages.example"), "lts", Renames([]), advisories)
  }
}

const renamed = `
  {"packages": [{
    "name": "libz", "version": "1-1", "earlier_logs": [{"name": "zlib", "version": "1-1"}],
    "patches": [{"name": "debian/patches/a.patch"}]
  }]}
  `

fn with_old_log(reply: web.SendResult) -> Shipped {
  new_log = web.reply(200, log_of("libz", "1", ["Complete the fix for CVE-1: b.patch"]))
  :listed(shipped) = contents_from([web.reply(200, renamed), new_log, reply]) else panic("listed")
  shipped
}

test "a renamed package's history goes on in its old log, up to the rename" {
  old_log = log_of("zlib", "1", ["Partly fix CVE-1: a.patch", "Drop a.patch"])
  shipped = with_old_log(web.reply(200, old_log))
  :readable(notes) = shipped.histories[0].history else panic("it's readable")
  expect notes.map(it => "{it.upload.package} {it.upload.version}") == ["zlib 1-1", "libz 1-1"]
  expect shipped.inventory.packages[0].patches[0].name == "a.patch"
}

test "one log that can't be read makes the whole history unreadable" {
  log = copy log_of("zlib", "1", ["Tidy up"]).bytes
  reply = each(
    web.reply(404),
    web.reply(200, "<html>"),
    :response(web.Response { status: 206, body: log }),
    :response(web.Response { status: 200, body: log, maybe_truncated: true }),
    :response(web.Response { status: 200, body: concat([log, "# ", [0xff]]) }),
  )
  expect with_old_log(reply).histories[0].history is :unreadable(problem)
    and problem.starts_with("the change log of zlib 1-1 can't be read: ")
}

test "a list of packages that's missing, malformed or empty is unreadable" {
  expect contents_from([web.reply(404)]) is :unreadable(_)
  body = each("\{\}", `{"packages": []}`, `{"packages": [{"name": "zlib"}]}`)
  expect contents_from([web.reply(200, body)]) is :unreadable(_)
}

test "a patch whose name is only its folder makes the release unreadable" {
  body = renamed.replace("a.patch", "")
  expect contents_from([web.reply(200, body)]) is :unreadable("libz has a patch with no name")
}

test "a release is supported through its last day, and is listed only once" {
  release = Release { name: "lts", supported_until: date("2027-01-08") }
  expect release.is_supported(date("2027-01-08")) and not release.is_supported(date("2027-01-09"))
  expect Release { name: "lts", supported_until: none }.is_supported(date("2999-01-01"))

  twice = web.reply(200, `{"releases": [{"name": "lts"}, {"name": "lts"}]}`)
  with Http = web.FakeHttp { replies: [twice] } {
    expect distribution(service.at("https://packages.example")) fails Unreadable {
      problem: "lts is listed twice",
    }
  }
}

// ## Trimmed logs

type Day = Int where 1 <= it <= 5

table Ending | text: Str                             | is_trimmed: Bool {
  plain      | ""                                    | false
  comment    | "# Older entries are in the archive." | false
  quoted     | "Old Changelog:\n  # Older entries have been removed" | false
  trimmed    | "# Older entries have been removed from this changelog.\n# See apt." | true
  after_text | "Old Changelog:\nAnything\r\n# Older entries have been removed\r\n" | true
}

// A log of two entries in May, whose dates needn't be in order.
data DatedLog { newest: Day, oldest: Day, ending: Ending }

fn DatedLog.reply(self, package: Str, item: Str) -> web.SendResult {
  text = log_of(package, "1", ["Tidy up", item])
    .replace_first("01 May", "{@newest} May")
    .replace_first("01 May", "{@oldest} May")
  web.reply(200, "{text}{@ending.text}")
}

test "an advisory is unknown exactly if it's old enough for the missing part of either log" (
  current: DatedLog,
  earlier: DatedLog,
  day: Day,
) {
  contents = contents_from([
    web.reply(
      200,
      renamed.replace("1-1", "1-2").replace(`"earlier_logs"`, `"project": "zlib", "earlier_logs"`),
    ),
    current.reply("libz", "Fix CVE-1: a.patch"),
    earlier.reply("zlib", "Tidy up"),
  ])

  is_old_enough = [current, earlier].any(log => log.ending.is_trimmed and day <= log.oldest)
  assessed = report.assess("lts", advisories_from("2026-05-0{day}"), contents)
  expect assessed.items[0].basis.status() == if is_old_enough { :unknown } else { :fixed }
}
