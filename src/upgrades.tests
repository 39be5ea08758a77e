// A maintainer moves a package between upstream versions, copies the fix, and reverts it with no
// patch to show for that. The model knows which fix each revert was made to, and never reads the
// log.
import ./helpers { bundled, own_code, status_of, verdict_across }

table Upstream | text: Str       | has_fix: Bool {
  older        | "1.2"           | false
  fixing       | "1.3"           | true
  newer        | "1:1.4+ds"      | true
  rolled_back  | "1.4+really1.2" | false
}

table Work   | text: Str {
  copy_fix   | "Fix CVE-1 with a.patch."
  drop_patch | "Drop a.patch."
  lose_patch | "Refresh the patches."
  revert     | "Revert the fix for CVE-1."
  may_revert | "Update:\n    - Revert \"a fast path\" (CVE-1)"
}

fn check_against_model(steps: [(Upstream, Work)], published: Upstream) {
  var has_patch = false, is_copy_in_force = false, is_upstream_reverted = false
  for (upstream, work) in steps {
    match work {
      :copy_fix | :drop_patch | :lose_patch => {
        has_patch = work is :copy_fix
        is_copy_in_force = has_patch
      }
      :revert | :may_revert => {
        if upstream.has_fix { is_upstream_reverted = true }

        // Where a possible revert doesn't bear, its item is still an unclear word on the copied
        // fix.
        is_left_behind = published.has_fix and not upstream.has_fix
        if not is_left_behind or work is :may_revert { is_copy_in_force = false }
      }
    }
  }

  var uploads = steps.map(((upstream, work)) => ("{upstream.text}", "{work.text}"))
  uploads.push((published.text, "New upstream version."))
  outcome = verdict_across(uploads, if has_patch { ["a.patch"] } else { [] })
  if published.has_fix and not is_upstream_reverted {
    expect outcome is :outside_ranges
  } else if is_copy_in_force {
    expect outcome is :fixed(_)
  } else {
    expect outcome is :open(_) | :unknown(_)
  }
}

test "a copy is closed exactly when it has upstream's fix or a copied one, unreverted" (
  steps: List<(Upstream, Work)>,
  published: Upstream,
) {
  check_against_model(steps, published)
}

test "and so it is for every history of three uploads" {
  choices = [Upstream.older, :fixing].flat_map(upstream => Work.all.map(work => (upstream, work)))
  published = each(Upstream.older, :fixing)
  for a in choices {
    for b in choices {
      for c in choices { check_against_model([a, b, c], published) }
    }
  }
}

test "if the version at the time isn't known, a revert is about the copied fix if there is one" {
  (component, place, upstream) = each(
    (bundled(upstream: "1.3"), " in bundled zlib", "1.2"),
    (bundled(upstream: "1.3"), " in bundled zlib", "1.3"),
    (own_code(), "", "trunk"),
  )
  (earlier, work, status) = each(
    ("Tidy up.", Work.revert, "open"),
    (Work.copy_fix.text, Work.revert, "not affected"),
    ("Tidy up.", Work.may_revert, "unknown"),
    (Work.copy_fix.text, Work.may_revert, "unknown"),
  )
  var uploads = [earlier, work.text].map(it => ("{upstream}", it.replace("CVE-1", "CVE-1{place}")))
  uploads.push(("1.3", "New upstream version."))
  expect status_of(verdict_across(uploads, [], component)) == status
}
