import ./helpers { notes_from, own_code }
import ./history

fn trail_of(uploads: [Str]) -> Trail {
  follow(history.events_for(notes_from(uploads), ["cve-1"], own_code(), []))
}

fn after(uploads: [Str]) -> Text {
  trail = trail_of(uploads)
  stage: Text = match trail.stage {
    :untouched => "untouched"
    :complete => "complete"
    :partial(upload) => "partial {upload.version}"
    :reduced(upload) => "reduced {upload.version}"
    :dropped(upload) => "dropped {upload.version}"
    :unclear(upload) => "unclear {upload.version}"
    :possibly_reverted(upload) => "possibly reverted {upload.version}"
  }

  "{stage}:{trail.applied.map(it => " {it.patch.trim_suffix(".patch")}").join("")}"
}

const fix_a = "Fix CVE-1: a.patch"
const partly_a = "Partly fix CVE-1: a.patch"
const complete_b = "Complete the fix for CVE-1: b.patch"
const complete_c = "Complete the fix for CVE-1: c.patch"

test "a fix is applied, or completed later" {
  expect after(["Drop a.patch"]) == "untouched:"
  expect after([fix_a, "Drop other.patch", "Refresh a.patch"]) == "complete: a"
  expect after([partly_a]) == "partial 1-1: a"
  expect after([partly_a, complete_b]) == "complete: a b"
  expect after([fix_a, "Partly fix CVE-1: b.patch"]) == "partial 1-2: a b"
}

test "a fix is dropped by its advisory or by any of its patches" {
  expect after([fix_a, complete_b, "Drop the fix for CVE-1"]) == "dropped 1-3:"
  expect after([fix_a, complete_b, "Drop a.patch"]) == "dropped 1-3: b"
  expect after([fix_a, complete_b, "Drop b.patch"]) == "reduced 1-3: a"
  expect after([fix_a, "Drop a.patch, the CVE-1 fix"]) == "dropped 1-2:"
}

test "a dropped fix can be restored or replaced, but not just completed" {
  expect after(["Fix CVE-1: a.patch, b.patch", "Drop b.patch", complete_b]) == "complete: a b"
  expect after([fix_a, "Drop a.patch", "Restore the fix for CVE-1: a.patch"]) == "complete: a"
  expect after([fix_a, "Fix CVE-1: b.patch | Drop a.patch"]) == "complete: b"
  expect after([partly_a, complete_b, "Drop b.patch", complete_c]) == "complete: a c"
  expect after([partly_a, "Drop a.patch", complete_b]) == "dropped 1-2: b"
}

test "an unclear item stands until the whole fix is stated or dropped" {
  doubt = "The CVE-1 fix may not cover ARM"
  expect after([fix_a, doubt]) == "unclear 1-2: a"
  expect after([doubt, partly_a, complete_b]) == "unclear 1-1: a b"
  expect after([doubt, fix_a]) == "complete: a"
  expect after([doubt, "Drop the fix for CVE-1"]) == "dropped 1-2:"
}

test "a revert remembers the patch that undoes the fix" {
  undone = trail_of([fix_a, "Revert the fix for CVE-1: r.patch undoes a.patch"])
  expect undone.undoers.map(it => it.patch) == ["r.patch"] and not undone.is_upstream_reverted
  expect trail_of([fix_a, "Revert the fix for CVE-1"])
    is Trail { undoers: [], is_upstream_reverted: false, .. }
  expect trail_of(["Revert the fix for CVE-1"])
    is Trail { undoers: [], is_upstream_reverted: true, .. }
}

test "one more part doesn't let a completion close a fix that has lost its first" {
  uploads: [Str] = [
    "Fix CVE-1: a.patch, b.patch",
    "Drop a.patch",
    "Partly fix CVE-1: d.patch",
    complete_c,
  ]
  expect trail_of(uploads).stage is not :complete
}

test "while the rest of a fix stands, only its dropped first part lets a completion close it" {
  sequels: [Str] = [
    partly_a,
    "Complete the fix for CVE-1: a.patch",
    "Partly fix CVE-1: b.patch",
    "Partly fix CVE-1: d.patch",
    complete_c,
    "Drop c.patch",
    "Tidy up",
  ]
  start = each("Fix CVE-1: a.patch, b.patch", "{partly_a} | {complete_b}")
  for first in sequels {
    for second in sequels {
      for third in sequels {
        trail = trail_of([start, "Drop a.patch", first, second, third, complete_c])
        expect (trail.stage is :complete)
          == [first, second, third].any(it => it.contains("a.patch"))
      }
    }
  }
}
