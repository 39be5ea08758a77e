// Follows a fix through a package's uploads, to what the change log says of it now.
import ./changelog { Upload }
import ./event { Event, Means, Portion }

pub type Stage =
  | untouched
  | partial(Upload)
  | complete
  | reduced(Upload)  // A completion was dropped, and another can take its place.
  | dropped(Upload)  // What a completion would build on is gone.
  | unclear(Upload)
  | possibly_reverted(Upload)  // This is unclear even in a version that upstream fixed.

pub data Applied { patch: Text, upload: Upload, is_completion: Bool }

// A patch that undoes a fix, and the upload that says so. `position` is that of the upload since
// which the patch has had this name.
pub data Undoer { patch: Text, upload: Upload, position: Size }

pub data Trail {
  stage: Stage = :untouched,
  applied: List<Applied> = [],
  lost: List<Text> = [],  // the patches that a dropped fix needs back
  undoers: List<Undoer> = [],

  // Upstream's own fix may be gone, in a way that the published package can't show.
  is_upstream_reverted: Bool = false,
}

// No event after the last possible revert states the fix, or drops or reverts any of it.
pub spec fn ends_in_doubt(events: [Event]) -> Bool {
  any at, event in events {
    event.effect is :reverts_fix(:possible, _)
      and every later in at + 1..events.size { not may_settle(events, events[later]) }
  }
}

spec fn may_settle(events: [Event], event: Event) -> Bool {
  event.effect is :adds(:whole, _) | :drops_fix | :reverts_fix(:certain, _)
    or (event.is_about_patches() and not is_unrelated(events, event))
}

// An event adds this patch, and no later one takes it or the whole fix away.
pub spec fn is_standing(events: [Event], patch: Str) -> Bool {
  any at, event in events {
    event.adds(patch)
      and every later in at + 1..events.size { not takes_away(events[later], patch) }
  }
}

// A revert is done by the patches that it names beside the fix's own, or else by those.
pub spec fn undoes(events: [Event], at: Int, patch: Str) -> Bool {
  events.get(at) is some(event)
    and event.effect is :reverts_fix(:certain, :patches(patches))
    and patches.has(patch)
    and (not is_standing(events[..at], patch)
      or every other in patches { is_standing(events[..at], other) })
}

spec fn has_lost_a_part(events: [Event], end: Int) -> Bool {
  any at, event in events {
    at < end
      and (any patch: Text {
        takes_away(event, patch) and is_standing(events[..at], patch)
      })
      and every later, other in events {
        if at < later < end { other.effect is not :adds(:whole | :rest, _) }
      }
  }
}

spec fn takes_away(event: Event, patch: Str) -> Bool {
  event.effect is :drops_fix | :reverts_fix(:certain, _) or event.removes(patch)
}

// A fix was stated, or was completed with no setback before that, and there's been none since.
pub spec fn ends_whole(events: [Event]) -> Bool {
  any at in 0..events.size { is_whole_from(events, at, events.size) }
}

spec fn is_whole_from(events: [Event], at: Int, end: Int) -> Bool {
  0 <= at < end <= events.size
    and (events[at].effect is :adds(:whole, _)
      or (events[at].effect is :adds(:rest, _) and only_adds(events, at)))
    and every later, event in events {
      if at < later < end {
        event.effect is :adds(:whole | :rest, _) or is_unrelated(events, event)
      }
    }
}

spec fn only_adds(events: [Event], end: Int) -> Bool {
  every at, event in events {
    if at < end { event.effect is :adds(_, _) or is_unrelated(events, event) }
  }
}

// It drops or reverts only patches that were never part of the fix.
spec fn is_unrelated(events: [Event], event: Event) -> Bool {
  event.is_about_patches() and every other in events {
    if other.effect is :adds(_, patches) {
      every patch in patches { not event.removes(patch) }
    }
  }
}

// A revert that names no patch came before any copied fix, so it's upstream's fix that it's about.
pub spec fn reverts_upstream(events: [Event]) -> Bool {
  any at, event in events {
    event.effect is :reverts_fix(_, :no_patch | :pattern)
      and every earlier in 0..at { events[earlier].effect is not :adds(_, _) }
  }
}

spec fn remembers(undoers: [Undoer], events: [Event], at: Int) -> Bool {
  every patch: Text {
    if undoes(events, at, patch) {
      any undoer in undoers {
        undoer.patch == patch and undoer.position == events[at].position
      }
    }
  }
}

pub fn follow(events: [Event]) -> Trail {
  // The fix is just the patches that still stand, and has none that an event didn't add.
  claim every patch: Text { result.has_patch(patch) == is_standing(events, patch) }
  claim every it in result.applied {
    any event in events { event.adds(it.patch) and event.upload == it.upload }
  }

  claim if result.stage is :complete
      and (every event in events {
        if event.effect is :adds(_, patches) { patches.size > 0 }
      }) {
    result.applied.size > 0
  }

  // A fix isn't complete if the last word on it was anything else.
  claim if result.stage is :complete {
    any at, event in events {
      event.effect is :adds(:whole | :rest, _)
        and every later in at + 1..events.size { events[later].is_about_patches() }
    }
  }

  // Once one of its patches is taken away, it isn't complete until a later event says so.
  claim if result.stage is :complete { not has_lost_a_part(events, events.size) }

  // A patch that undoes the fix is remembered for good.
  claim every at in 0..events.size { remembers(result.undoers, events, at) }
  claim if reverts_upstream(events) { result.is_upstream_reverted }
  claim if ends_in_doubt(events) { result.stage is :possibly_reverted(_) }

  // A whole fix is recognized, and no revert is made up.
  claim if ends_whole(events) { result.stage is :complete }
  claim if every event in events { event.is_about_patches() } { result.stage is :untouched }
  claim if result.stage is :possibly_reverted(_) {
    any event in events { event.effect is :reverts_fix(:possible, _) }
  }

  claim every undoer in result.undoers {
    any event in events { event.reverts_with(undoer.patch) }
  }

  claim if result.is_upstream_reverted {
    any event in events { event.effect is :reverts_fix(_, :no_patch | :pattern) }
  }

  var trail = Trail {}
  for at, event in events {
    invariant every it in trail.applied {
      any earlier in events { earlier.adds(it.patch) and earlier.upload == it.upload }
    }

    invariant if trail.stage is :complete { not has_lost_a_part(events, at) }
    invariant every from in 0..at {
      if events[from].effect is :reverts_fix(:possible, _)
          and every later in from + 1..at { not may_settle(events, events[later]) } {
        trail.stage is :possibly_reverted(_)
      }
    }

    invariant if only_adds(events, at) {
      trail.lost.size == 0 and trail.stage is :untouched | :partial(_) | :complete
    }

    invariant every from in 0..at {
      if is_whole_from(events, from, at) { trail.stage is :complete }
    }

    invariant every patch: Text { trail.has_patch(patch) == is_standing(events[..at], patch) }
    invariant every earlier in 0..at { remembers(trail.undoers, events, earlier) }

    trail.step(event)
  }

  trail
}

spec fn stands(stood: Bool, event: Event, patch: Str) -> Bool {
  event.adds(patch) or (stood and not takes_away(event, patch))
}

fn Trail.step(edit self, event: Event) {
  claim if @stage is :complete and event.effect is not :adds(:whole | :rest, _) {
    old @stage is :complete and every it in old @applied { not takes_away(event, it.patch) }
  }

  claim every undoer in @undoers {
    (old @undoers).has(undoer) or event.reverts_with(undoer.patch)
  }

  claim @is_upstream_reverted
    == (old @is_upstream_reverted
      or (event.effect is :reverts_fix(_, :no_patch | :pattern) and (old @applied).size == 0))
  claim if event.is_about_patches() and (every it in old @applied { not event.removes(it.patch) }) {
    @stage == old @stage
  }

  claim (old @undoers).is_prefix_of(@undoers)
  claim if event.effect is :reverts_fix(:certain, :patches(patches)) {
    every patch in patches {
      if not (old self).has_patch(patch) or every other in patches { (old self).has_patch(other) } {
        any undoer in @undoers { undoer.patch == patch and undoer.position == event.position }
      }
    }
  }

  claim every patch: Text {
    @has_patch(patch) == stands((old self).has_patch(patch), event, patch)
  }

  upload = event.upload
  match event.effect {
    :adds(:whole, patches) => {
      @add(:whole, patches, upload)
      @lost.clear()
      @stage = :complete
    }
    :adds(:part, patches) => {
      // With nothing left of the old fix, this begins a new one.
      if @applied.is_empty() { @lost.clear() }
      @add(:part, patches, upload)
      if @stage is not :unclear(_) | :possibly_reverted(_) { @stage = :partial(upload) }
    }
    :adds(:rest, patches) => {
      @add(:rest, patches, upload)
      if @can_complete() {
        @lost.clear()
        @stage = :complete
      }
    }
    :drops_patches(_) | :reverts_patches(_) => @remove(event)
    :drops_fix => @drop_all(upload)
    :reverts_fix(:certain, means) => {
      @note_revert(means, upload, event.position)
      @drop_all(upload)
    }
    :reverts_fix(:possible, means) => {
      @note_revert(means, upload, event.position)
      @stage = :possibly_reverted(upload)
    }
    :unclear => {
      // "Drop a.patch, the CVE-1 fix" is clear enough.
      is_explained = @stage is :dropped(when) | :reduced(when) and when == upload
      if not is_explained and @stage is not :possibly_reverted(_) { @stage = :unclear(upload) }
    }
  }
}

fn Trail.can_complete(self) -> Bool {
  is_all_back = @lost.all(patch => @has_patch(patch))
  match @stage {
    :untouched | :partial(_) | :complete | :reduced(_) => is_all_back
    :dropped(_) => is_all_back and not @lost.is_empty()
    :unclear(_) | :possibly_reverted(_) => false
  }
}

// Earlier patches stay part of the fix until the log drops them, so none can go missing unseen.
fn Trail.add(edit self, portion: Portion, patches: [Text], upload: Upload) {
  for patch in patches {
    if not @has_patch(patch) {
      is_completion = portion is :rest and not @lost.has(patch)
      @applied.push(Applied { patch, upload, is_completion })
    }
  }
}

pub fn Trail.has_patch(self, patch: Str) -> Bool { @applied.any(it => it.patch == patch) }

fn Trail.remove(edit self, event: Event) {
  bases = @applied.filter(it => event.removes(it.patch) and not it.is_completion)
  if not bases.is_empty() {
    @lost.append(bases.map(it => it.patch))
    @stage = :dropped(event.upload)
  } else if @applied.any(it => event.removes(it.patch)) and @stage is :complete | :partial(_) {
    @stage = :reduced(event.upload)
  }

  @applied.retain(it => not event.removes(it.patch))
}

fn Trail.drop_all(edit self, upload: Upload) {
  @lost.append(@applied.map(it => it.patch))
  @applied.clear()
  @stage = :dropped(upload)
}

// A patch that a revert names is either part of the fix, or the one that undoes it. If it names
// only the fix's own, any that stays published may have been rewritten to undo it.
fn Trail.note_revert(edit self, means: Means, upload: Upload, position: Size) {
  :patches(patches) = means else {
    if @applied.is_empty() { @is_upstream_reverted = true }
    return
  }

  names_only_own = patches.all(patch => @has_patch(patch))
  for patch in patches {
    if names_only_own or not @has_patch(patch) { @undoers.push(Undoer { patch, upload, position }) }
  }
}
