// Weighs the group's decisions against what's known of one copy.
import time
import ./advisory { Advisory }
import ./by_name
import ./decision { Decision }
import ./history { History, Logs, Notes, UploadNotes }
import ./inventory { Match, Package, Patch }
import ./lapse { Lapse }
import ./naming
import ./trail { Applied, Undoer }
import ./undoing { Undoing }
import ./verdict { Verdict }
import ./version
import ./wording { LogItem }
import ./wording/statements { Action, Statement }

// One advisory in one copy of the code. `found` is one of the advisory's `copies`, and `names` are
// the advisory's.
pub data Subject {
  advisory: read Advisory,
  names: [Text],
  found: read Match,
  copies: [Match],
  package: read Package,
  logs: read Logs,
  index: read naming.Index,
}

pub type Standing =
  | holds
  | not_needed             // The copy is closed on other grounds.
  | overruled              // The copy's verdict says why.
  | undone(Undoing)        // It's overruled by this revert of the fix, whatever the verdict says.
  | patch_undone(Undoing)  // Or by this revert of one of its own patches.
  | lapsed(Lapse)

// Returns whether a decision about this advisory is about this copy. If the history can't be read,
// only its logs' names show what uploads it may have.
pub fn Subject.fits(self, decided: Decision) -> Bool {
  claim if @logs.history is :readable(uploads) {
    result
      == (decided.is_about(@found.component.bundle)
        and any it in uploads { is_examined(it, decided) })
  }

  // A decision about a package's own code never reaches a bundled copy, nor the other way round.
  claim if result {
    match @found.component.bundle {
      none => decided.bundle is none
      some(bundle) => decided.bundle is some(named)
        and named.project.trim().lower_ascii() == bundle.project.trim().lower_ascii()
        and named.version == bundle.version
        and named.path == bundle.path
    }
  }

  decided.is_about(@found.component.bundle) and match @logs.history {
    :readable(uploads) => examined_in(uploads, decided) is not none
    :unreadable(_) => @package.logs().any(log => log.name == decided.package)
  }
}

spec fn is_examined(notes: Notes, decided: Decision) -> Bool {
  notes.upload.package == decided.package and notes.upload.version == decided.version
}

pub fn examined_in(uploads: [Notes], decided: Decision) -> Size? {
  claim match result {
    none => every it in uploads { not is_examined(it, decided) }
    some(at) => uploads.get(at) is some(it) and is_examined(it, decided)
  }

  uploads.find_last_where(
    it => it.upload.version == decided.version and it.upload.package == decided.package
  )
}

// Judges the copy. Of the decisions that fit it, only "fixed" bears on this.
pub fn Subject.judge(self, decided: Decision?) -> Verdict {
  // Whatever was decided, a history that's unreadable or too short leaves the copy unknown.
  spec has_gap = any gap in @logs.gaps { @advisory.published <= gap.date }
  claim if has_gap { result is :unknown(:missing_entries(_)) }
  claim if not has_gap and @logs.history is :unreadable(_) {
    result is :unknown(:unreadable_history(_)) and result == @judge_by(@logs.history)
  }

  // The copy is judged by its package's history and patches. "Fixed" only adds an upload to that,
  // and once it's overruled the copy is fixed only as the log alone has it.
  claim if not has_gap
      and decided is some(it)
      and it.verdict is :fixed
      and @logs.history is :readable(uploads)
      and examined_in(uploads, it) is some(at) {
    outcome = @judge_by(:readable(with_fix(uploads, at, @names, it.patch_names())))
    if outcome is :fixed(_) and undoing.of_decision(it, uploads, @package.patches) is not none {
      result is :open(_) | :unknown(_)
        or (result is :fixed(_) and result == @judge_by(@logs.history))
    } else {
      result == outcome
    }
  }

  // Without that, names may close a copy that the log doesn't.
  claim if not has_gap
      and @logs.history is :readable(uploads)
      and not (decided is some(it)
        and it.verdict is :fixed
        and examined_in(uploads, it) is not none) {
    logged = @judge_by(@logs.history)
    if logged is :open(_) | :unknown(_) and by_name.fix_of(self, uploads) is some(patches) {
      result == :fixed_by_name(patches)
    } else {
      result == logged
    }
  }

  // Whoever says that it's fixed, the fix has patches, and all of them are published.
  claim if result is :fixed(evidence) {
    evidence.size > 0 and every it in evidence {
      any patch in @package.patches { patch.name == it.patch }
    }
  }

  claim if result is :fixed_by_name(patches) {
    patches.size > 0 and every name in patches {
      naming.has_whole_name(name, @names) and any patch in @package.patches { patch.name == name }
    }
  }

  if @logs.gaps.first_where(gap => @advisory.published <= gap.date) is some(gap) {
    return :unknown(:missing_entries(gap))
  }

  if decided is some(it)
      and it.verdict is :fixed
      and @logs.history is :readable(uploads)
      and examined_in(uploads, it) is some(at) {
    past = with_fix(uploads, at, @names, it.patch_names())
    outcome = @judge_by(:readable(past))
    if outcome is :fixed(applied)
        and undoing.of_decision(it, uploads, @package.patches) is some(:by_patch(undoer)) {
      return @overrule(applied, undoer)
    }

    return outcome
  }

  logged = @judge_by(@logs.history)
  if logged is :open(_) | :unknown(_)
      and @logs.history is :readable(uploads)
      and by_name.fix_of(self, uploads) is some(patches) {
    return :fixed_by_name(patches)
  }

  logged
}

fn Subject.judge_by(self, past: History) -> Verdict {
  claim result == verdict.judge(@found, @copies, @names, past, @package.patches)

  verdict.judge(@found, @copies, @names, past, @package.patches)
}

// A decision that's overruled closes nothing, so its fix stands only if the log has all of it too.
fn Subject.overrule(self, fix: [Applied], undoer: Undoer) -> Verdict {
  logged = @judge_by(@logs.history)
  if logged is :fixed(stated) and fix.all(part => stated.any(it => it.patch == part.patch)) {
    return logged
  }

  has_version = version.read(@found.component.upstream else "") is not none
  if has_version { :open(:reverted(undoer)) } else { :unknown(:unreadable_version) }
}

// Returns the history as if an upload straight after this one had dropped the fix, and said "Fix"
// with these patches.
fn with_fix(uploads: [Notes], at: Size, names: [Text], patches: [Text]) -> List<Notes> {
  claim result.size == uploads.size + 1
    and result[..at + 1] == uploads[..at + 1]
    and result[at + 2..] == uploads[at + 1..]
  claim result[at + 1].items is [first, second]
    and first.statement is some(dropping)
    and dropping.action is :drop
    and dropping.advisories == names
    and second.statement is some(fixing)
    and fixing.action is :fix
    and fixing.advisories == names
    and second.fix_patches() == patches

  items: List<LogItem> = [decided_item(:drop, names, []), decided_item(:fix, names, patches)]
  added = UploadNotes {
    upload: uploads[at].upload,
    items,
    reverted_together: [],
    renamings: [],
    named_patches: [],
  }

  var past = copy uploads
  past.insert(at + 1, Frozen.of(added))
  past
}

fn decided_item(action: Action, names: [Text], patches: [Text]) -> LogItem {
  LogItem {
    statement: Statement { action, advisories: names, bundle: none, is_decided: true },
    patches,
  }
}

// All that "not affected" or "deferred" needs, to give an open or unknown copy its status.
pub spec fn is_in_force(decided: Decision, it: Subject, today: time.Date) -> Bool {
  it.logs.history is :readable(uploads)
    and examined_in(uploads, decided) is some(at)
    and not lapse.has_lapsed(decided, it, uploads, at, today)
    and (decided.verdict is :deferred
      or (undoing.of_logged_fix(it.found, it.copies, it.names, uploads, it.package.patches) is none
        and undoing.of_decision(decided, uploads, it.package.patches) is none))
}

// Returns what becomes of a decision that fits this copy, which was judged to have this `outcome`.
pub fn Subject.weigh(self, decided: Decision, outcome: Verdict, today: time.Date) -> Standing {
  spec is_waivable =
    outcome is :open(_) | :unknown(_) and outcome is not :unknown(:missing_entries(_))
  claim if result is :holds and decided.verdict is not :fixed {
    is_waivable and is_in_force(decided, self, today)
  }

  claim if result is :holds and decided.verdict is :fixed {
    outcome is :fixed(_)
      and @logs.history is :readable(uploads)
      and undoing.of_decision(decided, uploads, @package.patches) is none
  }

  claim if decided.verdict is not :fixed and is_waivable and is_in_force(decided, self, today) {
    result is :holds
      or (@logs.history is :readable(uploads)
        and examined_in(uploads, decided) is some(at)
        and lapse.has_revert_after(at, uploads))
  }

  :readable(uploads) = @logs.history else return :overruled
  if outcome is :unknown(:missing_entries(_)) { return :overruled }
  if decided.verdict is :fixed {
    return weigh_fix(decided, outcome, uploads, @package.patches)
  }

  examined = examined_in(uploads, decided) else panic("the decision fits this copy")
  if lapse.of(decided, self, uploads, examined, today) is some(why) { return :lapsed(why) }
  if outcome is :fixed(_) | :fixed_by_name(_) | :outside_ranges { return :not_needed }
  if decided.verdict is :deferred { return :holds }
  if undoing.of_logged_fix(@found, @copies, @names, uploads, @package.patches) is some(how) {
    return :undone(how)
  }

  if undoing.of_decision(decided, uploads, @package.patches) is some(how) {
    return :patch_undone(how)
  }

  :holds
}

fn weigh_fix(
  decided: Decision,
  outcome: Verdict,
  uploads: [Notes],
  published: [Patch],
) -> Standing {
  match outcome {
    :fixed(applied)
      if decided.patch_names().all(name => applied.any(it => it.patch == name))
        and undoing.of_decision(decided, uploads, published) is none => :holds
    :fixed(_) | :fixed_by_name(_) | :outside_ranges => :not_needed
    :open(_) | :unknown(_) => :overruled
  }
}
