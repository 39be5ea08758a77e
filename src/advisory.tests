import ./helpers { date, version_of }

fn held_by(introduced: Version?, end: End) -> Text {
  range = Range { project: "zlib", introduced, end }
  candidates: List<Text> = ["1.1", "1.2", "1.9", "1.10~rc1", "1.10", "1.11"]
  candidates.filter(text => range.holds(version_of(text))).join(" ")
}

test "a range has its first and last affected versions, but not the fixed one" {
  (first, end) = (version_of("1.2.0"), version_of("1.10"))
  expect held_by(first, :fixed_in(end)) == "1.2 1.9 1.10~rc1"
  expect held_by(first, :last_affected(end)) == "1.2 1.9 1.10~rc1 1.10"
  expect held_by(first, :unfixed) == "1.2 1.9 1.10~rc1 1.10 1.11"
  expect held_by(none, :fixed_in(first)) == "1.1"
}

test "a range is described by its bounds" {
  range = Range { project: "zlib", introduced: version_of("1.2"), end: :unfixed }
  expect range.describe() == "from 1.2"
  expect Range { ..range, end: :last_affected(version_of("1.3")) }.describe()
    == "from 1.2 through 1.3"
}

test "the last change wins, however the id is spelled, and the first gives the age" {
  details = Details { summary: "overflow", aliases: ["GHSA-abcd"], ranges: [] }
  var advisories = Advisories()
  advisories.apply(Change { id: "cve-1", date: date("2026-01-01"), state: :unreadable("no") })
  advisories.apply(Change {
    id: "CVE-1",
    date: date("2026-02-01"),
    state: :withdrawn("a duplicate"),
  })

  advisories.apply(Change { id: "CVE-1", date: date("2026-03-01"), state: :active(details) })

  [only] = advisories.by_id.values() else panic("there's one advisory")
  expect only.state == :active(details)
  expect (only.published, only.changed) == (date("2026-01-01"), date("2026-03-01"))
  expect only.names() == ["cve-1", "ghsa-abcd"]
}

test "a build's number doesn't take a release out of its range" {
  range = Range { project: "openjdk", introduced: none, end: :fixed_in(version_of("17.0.1")) }
  expect range.holds(version_of("17+35"))
  expect Range { ..range, end: :last_affected(version_of("11.0.2")) }.holds(version_of("11.0.2+9"))
}

type Digit = Int where 0 <= it <= 2

test "a range between releases holds every build of just the releases that it holds" (
  numbers: (List<Digit>, List<Digit>),
  build: u16,
) {
  release = "1{numbers.0.map(it => ".{it}").join("")}"
  bound = version_of("1{numbers.1.map(it => ".{it}").join("")}")
  built = version_of("{release}+{each("", "b", "build.", "dev")}{build}")
  all = Range { project: "openjdk", introduced: none, end: :unfixed }
  ranges = [
    Range { ..all, introduced: bound },
    Range { ..all, end: :fixed_in(bound) },
    Range { ..all, end: :last_affected(bound) },
  ]
  for range in ranges {
    expect range.holds(built) == range.holds(version_of(release))
  }
}

test "a range that ends at a build tells the builds apart" (last: u8, build: u8) {
  end = End.last_affected(version_of("17+{last}"))
  range = Range { project: "openjdk", introduced: none, end }
  expect range.holds(version_of("17+{build}")) == (build <= last)
}

// ## Alterations

fn usual_range() -> Range {
  Range {
    project: "zlib",
    introduced: version_of("1.2"),
    end: :fixed_in(version_of("1.3")),
    commits: ["abcdef01", "1234567"],
  }
}

fn active(ranges: List<Range>) -> State { :active(Details { summary: "", aliases: [], ranges }) }

// The advisory's first change is on January 1, and these follow on the days of February.
fn altered_on(first: State, changes: [(Int, State)]) -> Int? {
  var advisories = Advisories()
  advisories.apply(Change { id: "CVE-1", date: date("2026-01-01"), state: first })
  for (day, state) in changes {
    advisories.apply(Change { id: "cve-1", date: date("2026-02-0{day}"), state })
  }

  advisories.by_id.values()[0].altered.map(it => it.day)
}

test "a change to any part of a range is an alteration, and so is a range more or less" {
  usual = usual_range()
  other = each(
    Range { ..usual, project: "xz" },
    Range { ..usual, introduced: none },
    Range { ..usual, introduced: version_of("1.1") },
    Range { ..usual, end: :unfixed },
    Range { ..usual, end: :fixed_in(version_of("1.4")) },
    Range { ..usual, end: :last_affected(version_of("1.3")) },
    Range { ..usual, commits: ["abcdef01"] },
    Range { ..usual, commits: ["abcdef02", "1234567"] },
  )
  changed =
    each(active([other]), active([usual, other]), :withdrawn("a duplicate"), :unreadable("no"))
  expect altered_on(active([usual]), [(3, changed)]) == 3
  expect altered_on(changed, [(3, active([usual]))]) == 3
}

test "the first change is none, and nor is another order, spelling, summary or alias" {
  xz = Range { project: "xz", introduced: none, end: :unfixed }
  respelled = Range {
    project: "ZLib",
    introduced: version_of("v1.2"),
    end: :fixed_in(version_of("1.3.0")),
    commits: ["12345678", "ABCDEF0"],
  }

  details = Details { summary: "Overflow", aliases: ["GHSA-1"], ranges: [xz, respelled] }
  expect altered_on(active([usual_range(), xz]), [(3, :active(details))]) is none
  expect altered_on(active([xz]), []) is none
}

test "an alteration isn't forgotten when it's undone, or when a later one has an earlier date" {
  (usual, other) = (active([usual_range()]), active([Range { ..usual_range(), end: :unfixed }]))
  expect altered_on(usual, [(3, other), (5, usual), (7, usual)]) == 5
  expect altered_on(usual, [(5, other), (3, usual)]) == 5
}
