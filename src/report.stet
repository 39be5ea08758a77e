// Gives each advisory its one status in a release.
import time
import ./advisory { Advisories, Advisory, Details }
import ./decision { Decision, Decisions }
import ./history { Logs }
import ./inventory { Inventory, Match }
import ./naming
import ./subject { Standing, Subject, is_in_force }
import ./unused { Unused }
import ./verdict { Verdict }

pub table Status | is_closed: Bool | label: Str {
  open           | false           | "open"
  unknown        | false           | "unknown"
  deferred       | false           | "deferred"
  fixed          | true            | "fixed"
  not_affected   | true            | "not affected"
  withdrawn      | true            | "withdrawn"
}

// `histories` has each package that `packages_to_read` returns.
pub data Shipped { inventory: Inventory, histories: Map<Size, Logs>, index: naming.Index }

pub type Contents = listed(Shipped) | unreadable(problem: Text)

// The decision that counts for a copy. `fitting` are the positions in the file of all that fit it.
pub data Decided { decision: Decision, standing: Standing, fitting: List<Size> }

pub data Finding { package: Text, version: Text, found: Match, verdict: Verdict, decided: Decided? }

// What a status rests on. With no findings, the release doesn't ship the project.
pub type Basis =
  | findings(List<Finding>)
  | withdrawn(reason: Text)
  | unreadable_advisory(problem: Text)
  | unreadable_release(problem: Text)

pub data ReportItem { advisory: Advisory, basis: Basis }

// `unused` is none if there's no file of decisions.
pub data Report { release: Text, items: List<ReportItem>, unused: List<Unused>? }

// Returns the position of each package that holds code which an advisory names.
pub fn packages_to_read(advisories: Advisories, inventory: Inventory) -> List<Size> {
  claim every _, it in advisories.by_id {
    if it.state is :active(details) {
      every found in inventory.matches(details.ranges) { result.has(found.component.package) }
    }
  }

  var positions = Set<Size>()
  for _, each_advisory in advisories.by_id {
    :active(details) = each_advisory.state else continue
    for found in inventory.matches(details.ranges) { positions.add(found.component.package) }
  }

  positions.keys()
}

pub fn assess(
  release: Str,
  advisories: Advisories,
  contents: Contents,
  decisions: Decisions? = none,
) -> Report {
  // Each advisory has one item, and so one status.
  claim result.items.size == advisories.by_id.size
  claim every at, item in result.items { identical(item.advisory, advisories.by_id.values()[at]) }
  claim result.items.all_distinct(item => item.advisory.id.lower_ascii())
  claim result.release == release
  claim every item in result.items { item.basis == basis_for(item.advisory, contents, decisions) }

  items = advisories.by_id.values()
    .map(it => ReportItem { advisory: it, basis: basis_for(it, contents, decisions) })
  left_over = decisions.map(all => unused.among(all, items))
  Report { release, items, unused: left_over }
}

fn basis_for(advisory: Advisory, contents: Contents, decisions: Decisions?) -> Basis {
  // If the release's packages can't be read, or the history of any copy, the status is unknown. So
  // it is if entries are missing from a time when the advisory was known.
  claim if advisory.state is :active(details) {
    match contents {
      :unreadable(_) => result.status() is :unknown
      :listed(shipped) => every found in shipped.inventory.matches(details.ranges) {
        if shipped.histories.get(found.component.package) is some(logs)
            and (logs.history is :unreadable(_)
              or any gap in logs.gaps { advisory.published <= gap.date }) {
          result.status() is :unknown
        }
      }
    }
  }

  // Only the feed withdraws an advisory, and one that can't be read is never closed.
  claim (result is :withdrawn(_)) == (advisory.state is :withdrawn(_))
  claim if advisory.state is :unreadable(_) { result.status() is :unknown }
  claim if advisory.state is :active(details) and contents is :listed(shipped) {
    result == :findings(findings_for(advisory, details, shipped, decisions))
  }

  // An item isn't closed over a copy that was overlooked, or that wasn't held to one of its ranges.
  claim if advisory.state is :active(details)
      and contents is :listed(shipped)
      and result.status().is_closed {
    every component in shipped.inventory.components {
      every range in details.ranges {
        if inventory.is_named(component, range) {
          result is :findings(findings) and any it in findings {
            it.found.component == component and it.found.ranges.has(range) and it.status().is_closed
          }
        }
      }
    }
  }

  match (advisory.state, contents) {
    (:withdrawn(reason), _) => :withdrawn(reason)
    (:unreadable(problem), _) => :unreadable_advisory(problem)
    (:active(_), :unreadable(problem)) => :unreadable_release(problem)
    (:active(details), :listed(shipped)) =>
      :findings(findings_for(advisory, details, shipped, decisions))
  }
}

fn findings_for(
  advisory: Advisory,
  details: Details,
  shipped: Shipped,
  decisions: Decisions?,
) -> List<Finding> {
  // Every copy is judged, by its own package's history and patches.
  spec copies = shipped.inventory.matches(details.ranges)
  claim result.size == copies.size
  claim every at, found in copies {
    result[at].found == found
      and result[at].package == shipped.inventory.packages[found.component.package].name
      and result[at].version == shipped.inventory.packages[found.component.package].version
  }

  claim every at, found in copies {
    package = shipped.inventory.packages[found.component.package]
    shipped.histories.get(found.component.package) is some(logs)
      and result[at] == finding_for(
        Subject {
          advisory,
          names: advisory.names(),
          found,
          copies,
          package,
          logs,
          index: shipped.index,
        },
        decisions,
      )
  }

  names = advisory.names()
  matches = shipped.inventory.matches(details.ranges)
  matches.map(found => {
    package = shipped.inventory.packages[found.component.package]
    logs = shipped.histories.get(found.component.package)
      else panic("the history of every package that an advisory names has been asked for")
    finding_for(
      Subject { advisory, names, found, copies: matches, package, logs, index: shipped.index },
      decisions,
    )
  })
}

spec fn is_own(it: Decision, subject: Subject, all: Decisions) -> Bool {
  decision.is_for(it, subject.names, all.release, all.today) and subject.fits(it)
}

fn finding_for(subject: Subject, decisions: Decisions?) -> Finding {
  claim result.found == subject.found
    and result.package == subject.package.name
    and result.version == subject.package.version
  claim result.verdict == subject.judge(result.decided?.decision)

  // The decision that counts is the last of the copy's own.
  claim match result.decided {
    none => not (decisions is some(all) and any it in all.listed { is_own(it, subject, all) })
    some(decided) => decisions is some(all)
      and decided.standing == subject.weigh(decided.decision, result.verdict, all.today)
      and any at, it in all.listed {
        it == decided.decision
          and is_own(it, subject, all)
          and every later, other in all.listed { later <= at or not is_own(other, subject, all) }
      }
  }

  // A copy that its verdict doesn't close is never closed or deferred by another's decision, or by
  // one that has lapsed. Only a verdict calls it fixed.
  claim if result.status() is not :open | :unknown and result.verdict is :open(_) | :unknown(_) {
    decisions is some(all)
      and result.decided is some(decided)
      and is_own(decided.decision, subject, all)
      and is_in_force(decided.decision, subject, all.today)
      and result.status()
        == if decided.decision.verdict is :deferred { :deferred } else { :not_affected }
  }

  claim (result.status() is :fixed) == (result.verdict is :fixed(_) | :fixed_by_name(_))

  // No decision hides a safe version, and one that holds isn't passed over.
  claim if result.verdict is :outside_ranges { result.status() is :not_affected }
  claim if result.decided?.standing is some(:holds) { result.status() is not :open | :unknown }

  // Unreadable or missing history makes it unknown, whatever was decided.
  claim if subject.logs.history is :unreadable(_)
      or any gap in subject.logs.gaps { subject.advisory.published <= gap.date } {
    result.status() is :unknown
  }

  (package, version, found) = (subject.package.name, subject.package.version, subject.found)
  if decisions is some(all) {
    fitting = all.about(subject.names).filter(at => subject.fits(all.listed[at]))
    if fitting.max() is some(last) {
      chosen = all.listed[last]
      outcome = subject.judge(chosen)
      standing = subject.weigh(chosen, outcome, all.today)
      decided = Decided { decision: chosen, standing, fitting }
      return Finding { package, version, found, verdict: outcome, decided }
    }
  }

  Finding { package, version, found, verdict: subject.judge(none), decided: none }
}

pub fn Finding.status(self) -> Status {
  claim if result is :open { @verdict is :open(_) }
  claim if result is :unknown { @verdict is :unknown(_) }

  if @decided is some(it) and it.standing is :holds {
    match it.decision.verdict {
      :not_affected => return :not_affected
      :deferred => return :deferred
      :fixed => {}  // That's in the verdict already.
    }
  }

  match @verdict {
    :outside_ranges => :not_affected
    :fixed(_) | :fixed_by_name(_) => :fixed
    :open(_) => :open
    :unknown(_) => :unknown
  }
}

pub fn Basis.status(self) -> Status {
  claim if self is :unreadable_advisory(_) | :unreadable_release(_) { result is :unknown }
  claim (result is :withdrawn) == (self is :withdrawn(_))
  claim if self is :findings(findings) {
    result.is_closed == (every it in findings { it.status().is_closed })
      and (result is :unknown) == (any it in findings { it.status() is :unknown })
      and (result is :open | :unknown) == (any it in findings { it.status() is :open | :unknown })
      and (result is :not_affected) == (every it in findings { it.status() is :not_affected })
  }

  match self {
    :withdrawn(_) => :withdrawn
    :unreadable_advisory(_) | :unreadable_release(_) => :unknown
    :findings(findings) => {
      if findings.any(it => it.status() is :unknown) { return :unknown }
      if findings.any(it => it.status() is :open) { return :open }
      if findings.any(it => it.status() is :deferred) { return :deferred }
      if findings.any(it => it.status() is :fixed) { :fixed } else { :not_affected }
    }
  }
}

// This is negative if the feed's date is after today.
pub fn ReportItem.age_in_days(self, today: time.Date) -> Int {
  time.days_between(@advisory.published, today)
}

// Returns the items that have this status, oldest first.
pub fn Report.with_status(self, status: Status) -> List<ReportItem> {
  // No item is lost or repeated, or is listed under another status.
  claim every item in @items {
    result.count_of(item) == if item.basis.status() == status { @items.count_of(item) } else { 0 }
  }

  claim every item in result { @items.has(item) }

  @items
    .filter(item => item.basis.status() == status)
    .sorted_by(item => (item.advisory.published, item.advisory.id[..]))
}

pub fn Report.is_clear(self) -> Bool {
  @items.all(item => item.basis.status() is not :open | :unknown)
}
