// Follows a fix through a package's uploads, to what the change log says of it now.
import ./changelog { Upload }
import ./history { Event }

pub type Stage =
  | untouched
  | partial(Upload)
  | complete
  | reduced(Upload)  // A completion was dropped, and another can take its place.
  | dropped(Upload)  // What a completion would build on is gone.
  | unclear(Upload)
  | possibly_reverted(Upload)  // This is unclear even in a version that upstream fixed.

pub data Applied { patch: Text, upload: Upload, is_completion: Bool }

// With no patch, upstream's own fix may be gone in a way that the published package can't show.
// `position` is that of the upload since which the patch has had this name.
pub data Revert { patch: Text?, upload: Upload, position: Size }

pub data Trail {
  stage: Stage = :untouched,
  applied: List<Applied> = [],
  lost: List<Text> = [],  // the patches that a dropped fix needs back
  reverts: List<Revert> = [],
}

spec fn is_dropped_after(events: [Event], at: Int) -> Bool {
  any later in at + 1..events.size { later >= 0 and events[later].action is :drop | :revert }
}

// No event after the last possible revert states the fix, or drops or reverts any of it.
pub spec fn ends_in_doubt(events: [Event]) -> Bool {
  any at, event in events {
    event.action is :possible_revert and every later in at + 1..events.size {
      events[later].action is not :fix | :drop | :revert or is_unrelated(events, events[later])
    }
  }
}

// An event adds this patch, and no later one takes it or the whole fix away.
pub spec fn is_standing(events: [Event], patch: Str) -> Bool {
  any at, event in events {
    history.adds_patches(event)
      and event.patches.has(patch)
      and every later in at + 1..events.size { not takes_away(events[later], patch) }
  }
}

// A revert is done by the patches that it names beside the fix's own, or else by those.
pub spec fn undoes(events: [Event], at: Int, patch: Str) -> Bool {
  events.get(at) is some(event)
    and event.action is :revert
    and event.patches.has(patch)
    and (not is_standing(events[..at], patch)
      or every other in event.patches { is_standing(events[..at], other) })
}

spec fn has_lost_a_part(events: [Event], end: Int) -> Bool {
  any at, event in events {
    at < end
      and event.action is :drop
      and (any patch: Text {
        event.names_patch(patch) and is_standing(events[..at], patch)
      })
      and every later, other in events {
        if at < later < end { other.action is not :fix | :completion }
      }
  }
}

spec fn takes_away(event: Event, patch: Str) -> Bool {
  event.action is :revert
    or (event.action is :drop and (event.names_advisory or event.names_patch(patch)))
}

// A fix was stated, or was completed with no setback before that, and there's been none since.
pub spec fn ends_whole(events: [Event]) -> Bool {
  any at in 0..events.size { is_whole_from(events, at, events.size) }
}

spec fn is_whole_from(events: [Event], at: Int, end: Int) -> Bool {
  0 <= at < end <= events.size
    and (events[at].action is :fix or (events[at].action is :completion and only_adds(events, at)))
    and every later, event in events {
      if at < later < end {
        event.action is :fix | :completion or is_unrelated(events, event)
      }
    }
}

spec fn only_adds(events: [Event], end: Int) -> Bool {
  every at, event in events {
    if at < end { history.adds_patches(event) or is_unrelated(events, event) }
  }
}

// It drops only patches that were never part of the fix.
spec fn is_unrelated(events: [Event], event: Event) -> Bool {
  event.action is :drop and not event.names_advisory and every other in events {
    if history.adds_patches(other) {
      every patch in other.patches { not event.names_patch(patch) }
    }
  }
}

// A revert that names no patch came before any copied fix, so it's upstream's fix that it's about.
pub spec fn reverts_upstream(events: [Event]) -> Bool {
  any at, event in events {
    event.action is :revert | :possible_revert
      and event.patches.size == 0
      and every earlier in 0..at { not history.adds_patches(events[earlier]) }
  }
}

pub spec fn is_from(revert: Revert, event: Event) -> Bool {
  event.action is :revert | :possible_revert and match revert.patch {
    none => event.patches.size == 0
    some(patch) => event.patches.has(patch)
  }
}

pub fn follow(events: [Event]) -> Trail {
  // The fix has no patch that an event didn't add, and loses none unless a later event drops some.
  claim every it in result.applied {
    any event in events {
      history.adds_patches(event) and event.patches.has(it.patch) and event.upload == it.upload
    }
  }

  claim every at, event in events {
    if history.adds_patches(event) and not is_dropped_after(events, at) {
      every patch in event.patches { result.has_patch(patch) }
    }
  }

  claim if result.stage is :complete
      and (every event in events {
        if history.adds_patches(event) { event.patches.size > 0 }
      }) {
    result.applied.size > 0
  }

  // A fix isn't complete if the last word on it was anything else.
  claim if result.stage is :complete {
    any at, event in events {
      event.action is :fix | :completion
        and every later in at + 1..events.size { not events[later].names_advisory }
    }
  }

  // A patch that undoes the fix is remembered for good.
  claim every at, event in events {
    every patch in event.patches {
      if undoes(events, at, patch) {
        any revert in result.reverts { revert.patch == patch and revert.position == event.position }
      }
    }
  }

  claim if reverts_upstream(events) {
    any revert in result.reverts { revert.patch is none }
  }

  claim if ends_in_doubt(events) { result.stage is :possibly_reverted(_) }

  // The fix is just the patches that still stand.
  claim every patch: Text { result.has_patch(patch) == is_standing(events, patch) }

  // Once any of those is taken away, the fix isn't complete until a later event says so.
  claim if result.stage is :complete { not has_lost_a_part(events, events.size) }

  // A whole fix is recognized, and no revert is made up.
  claim if ends_whole(events) { result.stage is :complete }
  claim if every event in events { event.action is :drop and not event.names_advisory } {
    result.stage is :untouched
  }

  claim if result.stage is :possibly_reverted(_) {
    any event in events { event.action is :possible_revert }
  }

  claim every revert in result.reverts {
    any event in events { is_from(revert, event) }
  }

  var trail = Trail {}
  for at, event in events {
    invariant every it in trail.applied {
      any earlier in events {
        history.adds_patches(earlier)
          and earlier.patches.has(it.patch)
          and earlier.upload == it.upload
      }
    }

    invariant if trail.stage is :complete { not has_lost_a_part(events, at) }
    invariant every from in 0..at {
      if events[from].action is :possible_revert and every later in from + 1..at {
        events[later].action is not :fix | :drop | :revert or is_unrelated(events, events[later])
      } {
        trail.stage is :possibly_reverted(_)
      }
    }

    invariant if only_adds(events, at) {
      trail.lost.size == 0 and trail.stage is :untouched | :partial(_) | :complete
    }

    invariant every from in 0..at {
      if is_whole_from(events, from, at) { trail.stage is :complete }
    }

    invariant every patch: Text { trail.has_patch(patch) == is_standing(events[..at], patch) }

    invariant every earlier in 0..at {
      every patch in events[earlier].patches {
        if undoes(events, earlier, patch) {
          any revert in trail.reverts {
            revert.patch == patch and revert.position == events[earlier].position
          }
        }
      }
    }

    trail.step(event)
  }

  trail
}

spec fn stands(stood: Bool, event: Event, patch: Str) -> Bool {
  (history.adds_patches(event) and event.patches.has(patch))
    or (stood and not takes_away(event, patch))
}

fn Trail.step(edit self, event: Event) {
  claim if @stage is :complete and event.action is not :fix | :completion {
    old @stage is :complete and every it in old @applied { not event.names_patch(it.patch) }
  }

  claim every revert in @reverts { (old @reverts).has(revert) or is_from(revert, event) }
  claim if event.action is :drop
      and not event.names_advisory
      and (every it in old @applied { not event.names_patch(it.patch) }) {
    @stage == old @stage
  }

  claim (old @reverts).is_prefix_of(@reverts)
  claim every patch in event.patches {
    if event.action is :revert
        and (not (old self).has_patch(patch)
          or every other in event.patches { (old self).has_patch(other) }) {
      any revert in @reverts { revert.patch == patch and revert.position == event.position }
    }
  }

  claim every patch: Text {
    @has_patch(patch) == stands((old self).has_patch(patch), event, patch)
  }

  upload = event.upload
  match event.action {
    :fix => {
      @add(event)
      @lost.clear()
      @stage = :complete
    }
    :partial_fix => {
      // With nothing left of the old fix, this begins a new one.
      if @applied.is_empty() { @lost.clear() }
      @add(event)
      if @stage is not :unclear(_) | :possibly_reverted(_) { @stage = :partial(upload) }
    }
    :completion => {
      @add(event)
      if @can_complete() {
        @lost.clear()
        @stage = :complete
      }
    }
    :drop if not event.names_advisory => @remove(event)
    :drop => @drop_all(upload)
    :revert => {
      @note_reverts(event)
      @drop_all(upload)
    }
    :unclear => {
      // "Drop a.patch, the CVE-1 fix" is clear enough.
      is_explained = @stage is :dropped(when) | :reduced(when) and when == upload
      if not is_explained and @stage is not :possibly_reverted(_) { @stage = :unclear(upload) }
    }
    :possible_revert => {
      @note_reverts(event)
      @stage = :possibly_reverted(upload)
    }
  }
}

fn Trail.can_complete(self) -> Bool {
  is_all_back = @lost.all(patch => @has_patch(patch))
  match @stage {
    :untouched | :partial(_) | :complete | :reduced(_) => is_all_back
    :dropped(_) => is_all_back and not @lost.is_empty()
    :unclear(_) | :possibly_reverted(_) => false
  }
}

// Earlier patches stay part of the fix until the log drops them, so none can go missing unseen.
fn Trail.add(edit self, event: Event) {
  for patch in event.patches {
    if not @has_patch(patch) {
      @applied.push(Applied {
        patch,
        upload: event.upload,
        is_completion: event.action is :completion and not @lost.has(patch),
      })
    }
  }
}

pub fn Trail.has_patch(self, patch: Str) -> Bool { @applied.any(it => it.patch == patch) }

fn Trail.remove(edit self, event: Event) {
  bases = @applied.filter(it => event.names_patch(it.patch) and not it.is_completion)
  if not bases.is_empty() {
    @lost.append(bases.map(it => it.patch))
    @stage = :dropped(event.upload)
  } else if @applied.any(it => event.names_patch(it.patch)) and @stage is :complete | :partial(_) {
    @stage = :reduced(event.upload)
  }

  @applied.retain(it => not event.names_patch(it.patch))
}

fn Trail.drop_all(edit self, upload: Upload) {
  @lost.append(@applied.map(it => it.patch))
  @applied.clear()
  @stage = :dropped(upload)
}

// A patch that a revert names is either part of the fix, or the one that undoes it. If it names
// only the fix's own, any that stays published may have been rewritten to undo it.
fn Trail.note_reverts(edit self, event: Event) {
  if event.patches.is_empty() and @applied.is_empty() {
    @reverts.push(Revert { patch: none, upload: event.upload, position: event.position })
  }

  names_only_own = event.patches.all(patch => @has_patch(patch))
  for patch in event.patches {
    if names_only_own or not @has_patch(patch) {
      @reverts.push(Revert { patch, upload: event.upload, position: event.position })
    }
  }
}
