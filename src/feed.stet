// The advisory change feed. README.md has its format.
import json { Json }
import time
import ./advisory { Advisories, Change, Details, End, Range, State }
import ./name { Name }
import ./service { Service, Unreadable }
import ./version { Version }

data Page is Json { latest: Size, changes: List<Record> = [] }

// `advisory` is decoded later, so that one bad advisory doesn't cost the whole report.
data Record is Json {
  sequence: Sequence,
  id: Name,
  date: time.Date,
  advisory: json.RawJson?,
  withdrawn: Text?,
}

type Sequence = Size where it >= 1

data Body is Json { summary: Text = "", aliases: List<Name> = [], affected: List<Affected> = [] }

data Affected is Json {
  project: Name,
  introduced: Text?,
  fixed: Text?,
  last_affected: Text?,
  commits: List<Name> = [],
}

// Replays every change up to the one that was latest when the first page was sent, so that a feed
// which keeps growing can't keep the run going. Fails if any of them is missing.
pub fn read(feed: Service) -> Advisories {
  // The changes that were applied are the feed's numbers 1, 2 and so on, each once and in order.
  claim if succeeds { were_sent_in_order(result.changes) }

  // They reach the one that the first page calls the latest, and no page failed on the way.
  claim if succeeds {
    any Service.get_json<Page>(_, path) returned page {
      path == "/changes?after=0" and result.changes.size >= page.latest
    }
  }

  claim if succeeds { Service.get_json<Page> never failed }

  var advisories = Advisories(), applied = List<Record>()
  var page = feed.get_json<Page>("/changes?after=0")
  latest = page.latest
  loop {
    invariant advisories.changes.size == applied.size and were_sent_in_order(advisories.changes)
    invariant any Service.get_json<Page>(_, _) returned sent { identical(sent, page) }

    before = applied.size
    for record in page.changes {
      if record.sequence > page.latest {
        fail Unreadable { problem: "change {record.sequence} comes after the latest one" }
      }

      // Pages may overlap.
      if applied.get(record.sequence - 1) is some(earlier) {
        if earlier.change() == record.change() { continue }
        fail Unreadable { problem: "two changes are numbered {record.sequence}" }
      }

      if record.sequence != applied.size + 1 { break }
      advisories.apply(record.change())
      applied.push(record)
    }

    if applied.size >= latest { return advisories }
    if applied.size == before {
      fail Unreadable { problem: "change {applied.size + 1} is missing" }
    }

    page = feed.get_json<Page>("/changes?after={applied.size}")
  }
}

spec fn were_sent_in_order(changes: [Change]) -> Bool {
  every at, change in changes {
    any Service.get_json<Page>(_, _) returned page { has_change(page, at + 1, change) }
  }
}

spec fn has_change(page: Page, sequence: Int, change: Change) -> Bool {
  any record in page.changes {
    record.sequence == sequence
      and change.id == record.id.trim()
      and change.date == record.date
      and change.state == record.state()
  }
}

fn Record.change(self) -> Change { Change { id: @id.trim(), date: @date, state: @state() } }

fn Record.state(self) -> State {
  // Only a reason withdraws an advisory, and an active one has every range that the feed gave.
  claim (result is :withdrawn(_)) == (@withdrawn is some(reason) and not reason.is_blank())
  claim if result is :active(details) {
    @advisory is some(raw)
      and raw.decode<Body>() returns body
      and details.aliases == body.aliases.map(alias => alias.trim())
      and details.ranges.size == body.affected.size
      and details.ranges.size > 0
      and every at, range in details.ranges { is_read_as(body.affected[at], range) }
  }

  if @withdrawn is some(reason) and not reason.is_blank() { return :withdrawn(reason) }
  raw = @advisory else return :unreadable("its last change has no advisory")
  body = raw.decode<Body>() catch e { return :unreadable(service.describe(e)) }
  if body.affected.is_empty() { return :unreadable("it doesn't say what's affected") }

  ranges = body.affected.map(affected => affected.range()) catch e { return :unreadable(e.problem) }
  aliases = body.aliases.map(alias => copy alias.trim())
  :active(Details { summary: body.summary, aliases, ranges })
}

spec fn is_bound(given: Text?, bound: Version) -> Bool {
  given is some(text) and version.read(text) is some(it) and it == bound
}

// The range has just the bounds that were given, and holds its own first version.
spec fn is_read_as(given: Affected, range: Range) -> Bool {
  has_start = match range.introduced {
    none => given.introduced is none
      or (given.introduced is some(text) and version.read(text) is some(it) and it.is_zero())
    some(first) => is_bound(given.introduced, first) and range.holds(first)
  }

  has_end = match range.end {
    :unfixed => given.fixed is none and given.last_affected is none
    :fixed_in(fixed) => is_bound(given.fixed, fixed) and given.last_affected is none
    :last_affected(last) => is_bound(given.last_affected, last) and given.fixed is none
  }

  has_start and has_end and range.project == given.project.trim() and range.commits == given.commits
}

fn Affected.range(self) -> Range {
  claim if succeeds { is_read_as(self, result) }

  // By custom 0 means from the start, which takes in a version such as 0~git1.
  start = bound(@introduced)
  introduced = if start is some(it) and it.is_zero() { none } else { start }
  end: End = match (bound(@fixed), bound(@last_affected)) {
    (none, none) => :unfixed
    (some(fixed), none) => :fixed_in(fixed)
    (none, some(last)) => :last_affected(last)
    (some(_), some(_)) => fail Unreadable { problem: "a range has two ends" }
  }

  // A range that's backward would otherwise clear every version.
  range = Range { project: @project.trim(), introduced, end, commits: @commits }
  if range.introduced is some(first) and not range.holds(first) {
    fail Unreadable { problem: "no version is in the range {range.describe()}" }
  }

  range
}

fn bound(given: Text?) -> Version? {
  text = try given
  version.read(text) else fail Unreadable { problem: "\"{text}\" isn't a version" }
}
