import web
import ./helpers { date, version_of }

fn page(latest: Int, changes: [Text]) -> Text {
  "\{\"latest\": {latest}, \"changes\": [{changes.join(",")}]\}"
}

fn change(sequence: Int, id: Str, rest: Str = `"withdrawn": "a duplicate"`) -> Text {
  "\{\"sequence\": {sequence}, \"id\": \"{id}\", \"date\": \"2026-03-01\", {rest}\}"
}

fn read_pages(pages: [Text]) -> Advisories {
  var http = web.FakeHttp { replies: pages.map(body => web.reply(200, body)) }
  with Http = edit http { read(service.at("https://feed.example")) }
}

fn state_of(rest: Str) -> State {
  read_pages([page(1, [change(1, "CVE-1", rest)])]).by_id.values()[0].state
}

fn state_with_range(bounds: Str) -> State {
  state_of("\"advisory\": \{\"affected\": [\{\"project\": \"zlib\", {bounds}\}]\}")
}

test "pages may overlap, and a feed that grows meanwhile isn't chased" {
  pages = [page(3, [change(1, "A"), change(2, "B")]), page(9, [change(2, "B"), change(3, "C")])]
  expect read_pages(pages).by_id.keys() == ["a", "b", "c"]
  expect read_pages([page(0, [])]).by_id.is_empty()
}

test "a feed with a gap, or that ends early or stands still, is refused" {
  first = page(3, [change(1, "A")])
  second = each(page(3, [change(3, "C")]), page(3, []), page(1, []), first)
  expect read_pages([first, second]) fails Unreadable { problem: "change 2 is missing" }
}

test "a page that contradicts itself or can't be read is refused" {
  body = each(
    page(0, [change(1, "A")]),
    page(0, [change(0, "A")]),
    page(1, [change(1, " ")]),
    "\{\}",
    "<html>",
  )
  expect read_pages([body]) fails Unreadable { .. }
}

test "a range is read" {
  range = Range {
    project: "zlib",
    introduced: none,
    end: :fixed_in(version_of("1.3")),
    commits: ["abc"],
  }

  expect state_with_range(`"introduced": "0", "fixed": "1.3", "commits": ["abc"]`)
    == :active(Details { summary: "", aliases: [], ranges: [range] })
}

test "an advisory that can't be evaluated is kept, as unreadable" {
  expect state_with_range(`"fixed": "trunk"`) == :unreadable(`"trunk" isn't a version`)
  expect state_with_range(`"introduced": "2", "fixed": "1"`)
    == :unreadable("no version is in the range from 2 before 1")
  expect state_with_range(`"fixed": "2", "last_affected": "1"`)
    == :unreadable("a range has two ends")
  expect state_with_range(`"fixed": 2`) is :unreadable(_)
  expect state_of(`"advisory": {}`) == :unreadable("it doesn't say what's affected")
  expect state_of(`"withdrawn": ""`) == :unreadable("its last change has no advisory")
}

test "a range through 1.2.x doesn't stop at 1.2, and one from 0.0.0 has 0.0~git1" {
  expect state_with_range(`"last_affected": "1.2.x"`) == :unreadable(`"1.2.x" isn't a version`)
  expect state_with_range(`"introduced": "0.0.0"`) is :active(details)
    and details.ranges[0].holds(version_of("0.0~git1"))
}

test "no spelling of a bound makes its range smaller" {
  zeros = ".0".repeat(each(0..4))
  expect state_with_range("\"introduced\": \"{each("0", "00", "v0")}{zeros}\", \"fixed\": \"2\"")
    == state_with_range(`"fixed": "2"`)

  // A wildcard stands for many versions, so it has no place in their order.
  for field in ["introduced", "fixed", "last_affected"] {
    for wildcard in ["x", "X", "*", "x.x", "x-dev"] {
      expect state_with_range("\"{field}\": \"1{zeros}.{wildcard}\"") is :unreadable(_)
    }
  }
}

test "a second change with the same number isn't skipped" {
  expect read_pages([page(1, [change(1, "A"), change(1, "B")])]) fails Unreadable {
    problem: "two changes are numbered 1",
  }
}

test "wherever pages overlap, the feed is read only if they agree" {
  all = List.filled_by(5, at => change(at + 1, "CVE-{at + 1}"))
  first_end = each(1..5)
  second_start = each(0..first_end)
  first = page(5, all[..first_end])
  expect read_pages([first, page(5, all[second_start..])]).by_id.size == 5

  for at in second_start..first_end {
    for (was, now) in [("CVE", "GHSA"), ("2026", "2027"), ("duplicate", "mistake")] {
      var other = copy all
      other[at] = all[at].replace(was, now)
      expect read_pages([first, page(5, other[second_start..])]) fails Unreadable { .. }
    }
  }
}

test "spaces around an alias don't count, as they don't around an id" {
  state = state_of(`"advisory": {"aliases": [" GHSA-1 "], "affected": [{"project": "zlib"}]}`)
  expect state is :active(details) and details.aliases == ["GHSA-1"]
}

test "an unknown field is ignored, and a withdrawal outweighs an advisory" {
  expect state_with_range(`"fixed": "2", "comits": ["abc"]`) == state_with_range(`"fixed": "2"`)
  expect state_of(`"advisory": {"affected": [{"project": "zlib"}]}, "withdrawn": "a duplicate"`)
    == :withdrawn("a duplicate")
}
