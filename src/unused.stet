// Finds the decisions that count for nothing in a release, and why.
import ./decision { Decision, Decisions }
import ./report { Basis, ReportItem }

pub table Disuse      | text: Str {
  future              | "it's dated after today"
  no_advisory         | "no advisory has that id or alias"
  withdrawn           | "the advisory is withdrawn"
  unreadable_advisory | "the advisory can't be read"
  unreadable_release  | "the release's list of packages can't be read"
  no_copy             | "the release has no such copy of the code that the advisory names"
  no_upload           | "no package with such a copy has that upload in its history"
}

// `position` is the decision's in the file, from 0.
pub data Unused { position: Size, decision: Decision, why: Disuse }

// `items` are the release's.
pub fn among(decisions: Decisions, items: [ReportItem]) -> List<Unused> {
  var used = Set<Size>(), reasons = Map<Size, Disuse>()
  for item in items {
    for at in decisions.about(item.advisory.names()) {
      if fits_a_copy(at, item.basis) {
        used.add(at)
      } else {
        reasons[at] = disuse(decisions.listed[at], item.basis)
      }
    }
  }

  var unused = List<Unused>()
  for position, it in decisions.listed {
    if it.release != decisions.release or used.has(position) { continue }
    why: Disuse = if it.date > decisions.today {
      :future
    } else {
      reasons.get(position) else :no_advisory
    }

    unused.push(Unused { position, decision: it, why })
  }

  unused
}

fn fits_a_copy(position: Size, basis: Basis) -> Bool {
  basis is :findings(findings)
    and findings.any(it => it.decided is some(decided) and decided.fitting.has(position))
}

fn disuse(decided: Decision, basis: Basis) -> Disuse {
  match basis {
    :withdrawn(_) => :withdrawn
    :unreadable_advisory(_) => :unreadable_advisory
    :unreadable_release(_) => :unreadable_release
    :findings(findings) if findings.any(it => decided.is_about(it.found.component.bundle)) =>
      :no_upload
    :findings(_) => :no_copy
  }
}
