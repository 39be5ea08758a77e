// Says in words why an item has its status.
import ./changelog { Upload }
import ./decision { Decision }
import ./lapse { Lapse }
import ./report { Finding, ReportItem }
import ./undoing { Undoing }
import ./unused { Unused }
import ./verdict { Doubt, Lack }

// Returns a line for each copy of the code, or else one line for the whole item.
pub fn lines(item: ReportItem) -> List<Text> {
  // No status is given without a reason.
  claim result.size > 0
  claim if item.basis is :findings(findings) {
    every finding in findings { result.has("{place(finding)}: {reason_for(finding)}") }
  }

  match item.basis {
    :withdrawn(reason) => ["withdrawn on {item.advisory.changed}: {reason}"]
    :unreadable_advisory(problem) => ["the advisory can't be read: {problem}"]
    :unreadable_release(problem) => ["the release's list of packages can't be read: {problem}"]
    :findings([]) => ["no package is or bundles {projects_of(item).join(" or ")}"]
    :findings(findings) => findings.map(finding => "{place(finding)}: {reason_for(finding)}")
  }
}

fn projects_of(item: ReportItem) -> List<Text> {
  var projects = List<Text>()
  if item.advisory.state is :active(details) {
    for range in details.ranges { projects.push_unique(range.project) }
  }

  projects
}

// Returns a heading for a decision that counts for nothing, and a line that says why.
pub fn of_unused(it: Unused) -> (Text, Text) {
  decided = it.decision
  var heading =
    "decision {it.position + 1}, about {decided.id} in {decided.package} {decided.version}"
  if decided.bundle is some(bundle) {
    heading.add(bundle_text(bundle.project, bundle.version, bundle.path))
  }

  (heading, "unused, since {it.why.text}. {decision_text(decided)}")
}

fn place(finding: Finding) -> Text {
  upload = "{finding.package} {finding.version}"
  bundle = finding.found.component.bundle else return upload
  upload + bundle_text(bundle.project, bundle.version, bundle.path)
}

fn bundle_text(project: Str, version: Str?, path: Str?) -> Text {
  var text = ", bundled {project}"
  if version is some(number) { text.add(" {number}") }
  if path is some(folder) { text.add(" in {folder}") }
  text
}

fn reason_for(finding: Finding) -> Text {
  // A copy that's fixed by name says so, and shows each of its patches.
  claim if finding.verdict is :fixed_by_name(patches)
      and finding.decided?.standing is not some(:holds) {
    result.starts_with(by_name_text(patches))
  }

  judged = verdict_text(finding)
  decided = finding.decided else return judged
  outcome: Text = match decided.standing {
    :holds if decided.decision.verdict is :fixed => judged
    :holds => "{decided.decision.verdict.label}, by decision"
    :lapsed(why) => "{judged}. The decision has lapsed, since {lapse_text(why)}"
    :undone(how) => "{judged}. The decision is overruled, since {undoing_text(how, "the fix")}"
    :patch_undone(how) =>
      "{judged}. The decision is overruled, since {undoing_text(how, "one of its patches")}"
    :not_needed => "{judged}. The decision isn't needed"
    :overruled if finding.verdict is :unknown(:unreadable_version) =>
      "{judged}. The decision is overruled, since its fix isn't shown to be whole and published"
    :overruled => "{judged}. So the decision is overruled"
  }

  "{outcome}. {decision_text(decided.decision)}"
}

fn decision_text(it: Decision) -> Text {
  end = if it.until is some(day) { " until {day}" } else { "" }
  "On {it.date} {it.by} decided \"{it.verdict.label}\"{end}: {it.reason}"
}

fn lapse_text(why: Lapse) -> Text {
  match why {
    :new_upstream(upstream) => "the package's upstream version is now {upstream}"
    :named_again(upload) => "{named(upload)} names the advisory"
    :reverted(upload) => "{named(upload)} reverts the fix"
    :missing_patch(patch) => "{patch} isn't in the published package"
    :altered(day) => "the advisory's ranges or commits were altered on {day}"
    :expired(day) => "it ended on {day}"
  }
}

fn undoing_text(how: Undoing, undone: Str) -> Text {
  match how {
    :by_patch(undoer) => "{undoer.patch} reverts {undone} and is published"
    :by_pattern(upload) =>
      "{named(upload)} reverts {undone} with patches that may still be published"
  }
}

fn verdict_text(finding: Finding) -> Text {
  upstream = finding.found.component.upstream else ""
  ranges = finding.found.ranges.map(range => range.describe()).join(", ")
  match finding.verdict {
    :outside_ranges => "not affected, since {upstream} is outside the ranges ({ranges})"
    :fixed(applied) => {
      parts = applied.map(it => {
        "{if it.is_completion { "completed by " } else { "" }}{it.patch} from {named(it.upload)}"
      })

      "fixed and still published: {parts.join(", ")}"
    }
    :fixed_by_name(patches) => by_name_text(patches)
    :open(lack) => "open, since {lack_text(lack, upstream, ranges)}"
    :unknown(doubt) => "unknown, since {doubt_text(doubt, upstream)}"
  }
}

fn by_name_text(patches: [Text]) -> Text {
  claim every patch in patches { result.contains(patch) }

  "fixed by name: {patches.join(", ")}"
}

fn lack_text(lack: Lack, upstream: Str, ranges: Str) -> Text {
  match lack {
    :no_fix => "{upstream} is affected ({ranges}) and the change log has no fix for this copy"
    :partial(upload) => "the fix in {named(upload)} is partial"
    :dropped(upload) => "{named(upload)} dropped the fix, or a part of it"
    :reverted(undoer) => "{undoer.patch} from {named(undoer.upload)} reverts the fix"
    :missing_patch(it) => "{it.patch} from {named(it.upload)} isn't in the published package"
    :missing_commit(commit) => "no patch of the fix carries upstream's commit {commit}"
  }
}

fn doubt_text(doubt: Doubt, upstream: Str) -> Text {
  match doubt {
    :unreadable_history(problem) => problem
    :missing_entries(upload) => "the change log's older entries are missing, before {named(upload)}"
    :unclear_item(upload) =>
      "{named(upload)} names the advisory without saying which patches fix this copy"
    :possible_revert(upload) => "{named(upload)} may have reverted the fix"
    :unreadable_version => if upstream.is_empty() {
      "its version isn't given"
    } else {
      "\"{upstream}\" isn't a version"
    }
  }
}

fn named(upload: Upload) -> Text { "{upload.package} {upload.version} ({upload.date})" }
