// What a verdict is proved to be, in terms of the change log's items.
part of verdict

import ../patch_renames

// A copy isn't fixed after an item that says its fix is partial, dropped or reverted, unless that
// upload or a later one states a fix or a completion for it. This leaves out an upload that has a
// revert and was affected, once the published version isn't.
pub proof fn no_setback_is_overlooked(
  found: Match,
  copies: [Match],
  names: [Text],
  uploads: List<Notes>,
  published: [Patch],
  at: Size,
  item: LogItem,
  setback: Action,
) {
  require at < uploads.size, uploads[at].items.has(item), setback is :partial_fix | :drop | :revert
  require history.states(item, setback, names, found.component)
  require not (is_outside(found)
    and found.component.bundle is none
    and is_affected(version.upstream_of(uploads[at].upload.version), found) is some(true)
    and any other in uploads[at].items { history.reverts_advisory(other, names) })
  claim if judge(found, copies, names, :readable(uploads), published) is :fixed(_) {
    any later in at..uploads.size {
      any other in uploads[later].items {
        history.states(other, :fix, names, found.component)
          or history.states(other, :completion, names, found.component)
      }
    }
  }

  all = history.events_for(uploads, names, found.component, copies)
  events = events_of(found, copies, names, uploads)
  prove any event in all {
    event.position == at
      and not event.is_about_patches()
      and event.effect is not :adds(:whole | :rest, _)
  }

  prove any event in events {
    event.position == at
      and not event.is_about_patches()
      and event.effect is not :adds(:whole | :rest, _)
  }
}

// A version outside every range is cleared, if no item ties a revert to the advisory or its
// patches.
pub proof fn safe_version_is_cleared(
  found: Match,
  copies: [Match],
  names: [Text],
  uploads: List<Notes>,
  published: [Patch],
) {
  require is_outside(found)
  require patch_reverts.is_left_alone(
    uploads,
    history.events_for(uploads, names, found.component, copies),
  )
  require patch_reverts.escapes_patterns(
    uploads,
    history.events_for(uploads, names, found.component, copies),
  )
  require every notes in uploads {
    every item in notes.items { not history.reverts_advisory(item, names) }
  }

  claim judge(found, copies, names, :readable(uploads), published) is :outside_ranges

  events = events_of(found, copies, names, uploads)
  prove every event in events { event.effect is not :reverts_fix(_, _) }
  prove patch_reverts.is_left_alone(uploads, events)
  prove patch_reverts.escapes_patterns(uploads, events)
}

// An affected copy is open if no item names the advisory.
pub proof fn silence_leaves_it_open(
  found: Match,
  copies: [Match],
  names: [Text],
  uploads: List<Notes>,
  published: [Patch],
) {
  require version.read(found.component.upstream else "") is not none, not is_outside(found)
  require every notes in uploads {
    every item in notes.items {
      not history.names_advisory(item, names) and not history.reverts_advisory(item, names)
    }
  }

  claim judge(found, copies, names, :readable(uploads), published) is :open(:no_fix)

  events = events_of(found, copies, names, uploads)
  prove every event in events { event.is_about_patches() }
}

// An affected copy is fixed if one item says "Fix", and its patches are published and have the
// commits, whatever the other items do to other advisories and patches.
pub proof fn plain_fix_is_recognized(
  found: Match,
  copies: [Match],
  names: [Text],
  uploads: List<Notes>,
  published: [Patch],
  at: Size,
  fix: LogItem,
) {
  require not is_outside(found), at < uploads.size, uploads[at].items.has(fix)
  require history.states_fix(fix, names, found.component)
  require every name in fix.fix_patches() { is_published_exactly(name, published) }
  require every range in found.ranges {
    every commit in range.commits {
      any patch in published {
        fix.fix_patches().has(patch.name) and is_carried_by(patch, commit)
      }
    }
  }

  require every notes in uploads {
    every item in notes.items {
      not history.reverts_advisory(item, names)
        and (item == fix or not history.names_advisory(item, names))
        and (every name in item.dropped { not fix.fix_patches().has(name) })
        and every name in item.reverted { not patch_path.is_among(name, fix.fix_patches()) }
    }
  }

  require every notes in uploads {
    every group in notes.reverted_together {
      every name in group.patches {
        not patch_renames.may_become(name, fix.fix_patches(), uploads)
      }
    }
  }

  claim judge(found, copies, names, :readable(uploads), published) is :fixed(_)

  events = events_of(found, copies, names, uploads)
  prove every event in events {
    (event.effect is :adds(:whole, patches) and patches == fix.fix_patches())
      or (event.is_about_patches() and every name in fix.fix_patches() { not event.removes(name) })
  }

  prove any event in events { event.effect is :adds(:whole, _) }
  prove every name: Text {
    trail.is_standing(events, name) == fix.fix_patches().has(name)
  }

  prove trail.ends_whole(events)
  prove patch_reverts.is_left_alone(uploads, events)
  prove is_intact(events, found, published)
}
