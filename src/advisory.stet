// Advisories, and what a feed's changes make of them.
import time
import ./commit_id
import ./version { Version }

pub type End = unfixed | fixed_in(Version) | last_affected(Version)

// Affected versions of one project. `commits` are upstream's, which a copied fix has to carry.
pub data Range { project: Text, introduced: Version?, end: End, commits: List<Text> = [] }

pub data Details { summary: Text, aliases: List<Text>, ranges: List<Range> }

pub type State = active(Details) | withdrawn(reason: Text) | unreadable(problem: Text)

// A change gives the advisory's whole new state.
pub data Change { id: Text, date: time.Date, state: State }

pub data Advisory {
  id: Text,
  published: time.Date,
  changed: time.Date,
  altered: time.Date?,  // the latest date of a change to its ranges or commits, after its first
  state: State,
}

// The key is the id in lower case, so that another spelling can't give a second status.
pub type Advisories {
  pub readonly by_id: Map<Text, Advisory> = Map(),
  pub readonly changes: ProofOnly<List<Change>> = proof_only([]),  // as they were applied
}
  claim every key, advisory in @by_id { key == advisory.id.lower_ascii() }

  // There's an advisory for just the ids that were changed. Its last change gives its state, and
  // its first gives its age.
  claim every key, _ in @by_id { is_changed(key, @changes, 0, @changes.size) }
  claim every at, change in @changes {
    key = change.id.lower_ascii()
    @by_id.get(key) is some(now)
      and (now.state == change.state or is_changed(key, @changes, at + 1, @changes.size))
      and (now.published == change.date or is_changed(key, @changes, 0, at))
  }

spec fn is_changed(key: Str, changes: [Change], from: Int, to: Int) -> Bool {
  any at, change in changes { from <= at < to and change.id.lower_ascii() == key }
}

pub fn Advisories.new() -> Advisories {
  claim result.changes.size == 0

  Advisories {}
}

pub fn Advisories.apply(edit self, change: Change) {
  spec key = change.id.lower_ascii()
  claim @changes == old @changes + [change]

  // The latest change decides the state, but doesn't restart the age or touch another advisory.
  claim @by_id.get(key) is some(now)
    and now.state == change.state
    and now.published == ((old @by_id).get(key)?.published else change.date)
  claim every other: Text {
    if other != key { @by_id.get(other) == (old @by_id).get(other) }
  }

  // No alteration is forgotten, whatever order the dates come in, and none is made up.
  claim @by_id.get(key) is some(now) and match (old @by_id).get(key) {
    none => now.altered is none
    some(was) if have_same_ranges(was.state, change.state) => now.altered == was.altered
    some(was) => now.altered is some(day)
      and day >= change.date
      and day >= (was.altered else day)
      and (day == change.date or was.altered == day)
  }

  earlier: read Advisory? = @by_id.get(change.id.lower_ascii())
  advisory = Advisory {
    id: change.id,
    published: earlier?.published else change.date,
    changed: change.date,
    altered: if earlier is some(was) { was.altered_after(change) } else { none },
    state: change.state,
  }

  @by_id[change.id.lower_ascii()] = advisory
  @changes = proof_only(@changes + [change])
}

fn Advisory.altered_after(self, change: Change) -> time.Date? {
  if have_same_ranges(@state, change.state) or (@altered is some(day) and day > change.date) {
    return @altered
  }

  change.date
}

// Neither their order nor their spelling counts. Only an active advisory has any.
fn have_same_ranges(a: State, b: State) -> Bool {
  (:active(one), :active(other)) = (a, b) else return a is not :active(_) and b is not :active(_)
  one.ranges.all(range => other.ranges.any(it => it.is_same(range)))
    and other.ranges.all(range => one.ranges.any(it => it.is_same(range)))
}

fn Range.is_same(self, other: Range) -> Bool {
  has_same_start = match (@introduced, other.introduced) {
    (none, none) => true
    (some(a), some(b)) => a.is_same(b)
    else => false
  }

  has_same_end = match (@end, other.end) {
    (:unfixed, :unfixed) => true
    (:fixed_in(a), :fixed_in(b)) | (:last_affected(a), :last_affected(b)) => a.is_same(b)
    else => false
  }

  @project.equals_no_case_ascii(other.project)
    and has_same_start
    and has_same_end
    and @commits.all(commit => other.commits.any(it => commit_id.is_same(it, commit)))
    and other.commits.all(commit => @commits.any(it => commit_id.is_same(it, commit)))
}

// Returns what a change log may call this advisory, in lower case.
pub fn Advisory.names(self) -> List<Text> {
  claim result.has(@id.lower_ascii())
  claim if @state is :active(details) {
    every alias in details.aliases { result.has(alias.lower_ascii()) }
  }

  var names: List<Text> = [@id.lower_ascii()]
  if @state is :active(details) {
    names.append(details.aliases.map(alias => alias.lower_ascii()))
  }

  names
}

pub fn Range.holds(self, candidate: Version) -> Bool {
  // It has its first and last affected versions and all between, but not the one that's fixed.
  claim result
    == not ((@introduced is some(first) and candidate.is_before(first))
      or (@end is :fixed_in(fixed) and not candidate.is_before(fixed))
      or (@end is :last_affected(last) and last.last_build().is_before(candidate)))

  if @introduced is some(first) and candidate.is_before(first) { return false }
  match @end {
    :unfixed => true
    :fixed_in(fixed) => candidate.is_before(fixed)
    :last_affected(last) => not last.last_build().is_before(candidate)
  }
}

// No version slips through between two that are affected, and nor does another spelling of one.
pub proof fn range_has_no_gap(range: Range, low: Version, between: Version, high: Version) {
  require range.holds(low), range.holds(high)
  require not between.is_before(low), not high.is_before(between)
  claim range.holds(between)
}

pub fn Range.describe(self) -> Text {
  start = if @introduced is some(first) { "from {first.text}" } else { "all versions" }
  match @end {
    :unfixed => start
    :fixed_in(fixed) => "{start} before {fixed.text}"
    :last_affected(last) => "{start} through {last.text}"
  }
}
