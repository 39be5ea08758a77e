// Weighs the group's decisions against what's known of one copy.
import time
import ./advisory { Advisory }
import ./decision { Decision }
import ./history { Logs, Notes, UploadNotes }
import ./inventory { Match, Package }
import ./lapse { Lapse }
import ./trail { Revert }
import ./verdict { Verdict }
import ./wording { Action, Item, Statement }

// One advisory in one copy of the code. `found` is one of the advisory's `copies`, and `names` are
// the advisory's.
pub data Subject {
  advisory: read Advisory,
  names: [Text],
  found: read Match,
  copies: [Match],
  package: read Package,
  logs: read Logs,
}

pub type Standing =
  | holds
  | not_needed      // The copy is closed on other grounds.
  | overruled       // The copy's verdict says why.
  | undone(Revert)  // It's overruled by this revert, whatever the verdict says.
  | lapsed(Lapse)

// Returns whether a decision about this advisory is about this copy. If the history can't be read,
// only its logs' names show what uploads it may have.
pub fn Subject.fits(self, decided: Decision) -> Bool {
  decided.is_about(@found.component.bundle) and match @logs.history {
    :readable(uploads) => examined_in(uploads, decided) is not none
    :unreadable(_) => @package.logs().any(log => log.name == decided.package)
  }
}

fn examined_in(uploads: [Notes], decided: Decision) -> Int? {
  uploads.find_last_where(
    it => it.upload.version == decided.version and it.upload.package == decided.package
  )
}

// Judges the copy. Of the decisions that fit it, only "fixed" bears on this.
pub fn Subject.judge(self, decided: Decision?) -> Verdict {
  if @logs.gaps.first_where(gap => @advisory.published <= gap.date) is some(gap) {
    return :unknown(:missing_entries(gap))
  }

  if decided is some(it)
      and it.verdict is :fixed
      and @logs.history is :readable(uploads)
      and examined_in(uploads, it) is some(at) {
    past = with_fix(uploads, at, @names, it.patch_names())
    return verdict.judge(@found, @copies, @names, :readable(past), @package.patches)
  }

  verdict.judge(@found, @copies, @names, @logs.history, @package.patches)
}

// Returns the history as if an upload straight after this one had dropped the fix, and said "Fix"
// with these patches.
fn with_fix(uploads: [Notes], at: Size, names: [Text], patches: [Text]) -> List<Notes> {
  items: List<Item> = [decided_item(:drop, names, []), decided_item(:fix, names, patches)]
  added = UploadNotes { upload: uploads[at].upload, items, reverted_together: [], renamings: [] }
  var past = copy uploads
  past.insert(at + 1, Frozen.of(added))
  past
}

fn decided_item(action: Action, names: [Text], patches: [Text]) -> Item {
  Item {
    statement: Statement { action, advisories: names, bundle: none, is_decided: true },
    patches,
    removed: [],
    reversals: [],
    reverted_together: [],
    renamings: [],
    mentions: [],
  }
}

// Returns what becomes of a decision that fits this copy, which was judged to have this `outcome`.
pub fn Subject.weigh(self, decided: Decision, outcome: Verdict, today: time.Date) -> Standing {
  :readable(uploads) = @logs.history else return :overruled
  if outcome is :unknown(:missing_entries(_)) { return :overruled }
  if decided.verdict is :fixed { return weigh_fix(decided.patch_names(), outcome) }

  examined = examined_in(uploads, decided) else panic("the decision fits this copy")
  if lapse.of(decided, self, uploads, examined, today) is some(why) { return :lapsed(why) }
  if outcome is :fixed(_) | :outside_ranges { return :not_needed }
  if decided.verdict is :deferred { return :holds }
  if verdict.published_revert(@found, @copies, @names, uploads, @package.patches) is some(revert) {
    return :undone(revert)
  }

  :holds
}

fn weigh_fix(patches: [Text], outcome: Verdict) -> Standing {
  match outcome {
    :fixed(applied) if patches.all(name => applied.any(it => it.patch == name)) => :holds
    :fixed(_) | :outside_ranges => :not_needed
    :open(_) | :unknown(_) => :overruled
  }
}
