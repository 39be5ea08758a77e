// Picks out the events in a package's history that bear on one advisory in one copy of the code.
import ./changelog { Entry, Upload }
import ./event { Effect, Event, Means }
import ./inventory { Component, Match }
import ./wording { LogItem, NamedPatch }
import ./wording/renamings { Renaming }
import ./wording/reversals { Group, Reversal }
import ./wording/statements { Action, Statement }
import ./wording/words { words_of }

// The items of one upload that name an advisory, or remove or rename a patch.
pub data UploadNotes {
  upload: Upload,
  items: List<LogItem>,
  reverted_together: List<Group>,   // those of all its items, which are seldom any
  renamings: List<Renaming>,        // likewise
  named_patches: List<NamedPatch>,  // those of every item, even one that's otherwise left out
}

// They're shared, since a history is copied for each fix that the group has decided on.
pub type Notes = Frozen<UploadNotes>

// A readable history is oldest first.
pub type History = readable(List<Notes>) | unreadable(problem: Text)

// All that a package's logs have. `gaps` are the uploads before which entries have been removed.
pub data Logs { history: History, gaps: List<Upload> = [] }

type Scope = this_copy | another_copy | ambiguous

// The package's own code takes only statements that name no bundle, and a bundled copy only those
// that name it.
pub spec fn is_about(stated: Statement, names: [Text], component: Component) -> Bool {
  stated.advisories.any(id => names.has(id)) and match (stated.bundle, component.bundle) {
    _ if stated.is_decided => true
    (none, none) => true
    (some(label), some(bundle)) => (component.names.has(label) and not component.has_twin)
      or (bundle.path is some(path) and path.lower_ascii() == label)
    else => false
  }
}

pub spec fn is_stated(history: [Notes], names: [Text], component: Component, event: Event) -> Bool {
  event.effect is :adds(portion, patches)
    and history.get(event.position) is some(notes)
    and notes.upload == event.upload
    and any item in notes.items {
      item.fix_patches() == patches and states(item, portion.action, names, component)
    }
}

pub spec fn states(item: LogItem, action: Action, names: [Text], component: Component) -> Bool {
  item.statement is some(stated) and stated.action == action and is_about(stated, names, component)
}

spec fn is_for(statement: Statement?, names: [Text]) -> Bool {
  statement is some(stated) and stated.advisories.any(id => names.has(id))
}

pub spec fn states_fix(item: LogItem, names: [Text], component: Component) -> Bool {
  item.fix_patches().size > 0 and states(item, :fix, names, component)
}

pub spec fn names_advisory(item: LogItem, names: [Text]) -> Bool {
  is_for(item.statement, names) or item.mentions.any(id => names.has(id))
}

pub spec fn reverts_advisory(item: LogItem, names: [Text]) -> Bool {
  (item.statement is some(stated) and stated.action is :revert and is_for(stated, names))
    or any reversal in item.reversals { reversal.advisories.any(id => names.has(id)) }
}

// An event is no more than its item says.
spec fn comes_from(event: Event, item: LogItem, names: [Text], component: Component) -> Bool {
  match event.effect {
    :adds(portion, patches) => patches.size > 0
      and patches == item.fix_patches()
      and states(item, portion.action, names, component)
    :drops_fix => states(item, :drop, names, component)
    :drops_patches(patches) => patches == item.dropped
    :reverts_patches(patches) => patches == item.reverted
    :reverts_fix(_, _) => reverts_advisory(item, names)
    :unclear => names_advisory(item, names)
      and not (item.fix_patches().size > 0
        and item.statement is some(stated)
        and stated.action is :fix | :partial_fix | :completion
        and is_about(stated, names, component))
  }
}

// A revert takes the whole fix away, so it stands for whatever else its item says.
spec fn has_effect(events: [Event], position: Int, effect: Effect) -> Bool {
  any event in events {
    event.position == position
      and (event.effect == effect or event.effect is :reverts_fix(:certain, _))
  }
}

spec fn has_action(events: [Event], position: Int, action: Action) -> Bool {
  any event in events {
    event.position == position and match event.effect {
      :adds(portion, _) => portion.action == action
      :drops_fix => action is :drop
      :reverts_fix(:certain, _) => true
      else => false
    }
  }
}

// All that an item says of this advisory and this copy is among the events.
pub spec fn is_heard(
  item: LogItem,
  position: Int,
  names: [Text],
  component: Component,
  events: [Event],
) -> Bool {
  is_stated_here = item.statement is some(stated) and is_about(stated, names, component)
  has_statement = if item.statement is some(stated) and is_stated_here {
    is_clear = item.fix_patches().size > 0 or stated.action is :drop | :revert
    if is_clear {
      has_action(events, position, stated.action)
    } else {
      has_effect(events, position, :unclear)
    }
  } else {
    is_for(item.statement, names)
      or not item.mentions.any(id => names.has(id))
      or has_effect(events, position, :unclear)
  }

  has_dropped = item.dropped.size == 0 or has_effect(events, position, :drops_patches(item.dropped))
  has_reverted = item.reverted.size == 0
    or is_stated_here
    or has_effect(events, position, :reverts_patches(item.reverted))

  has_statement and has_dropped and has_reverted and every reversal in item.reversals {
    if bears_on(reversal, item, names, component) { has_revert(events, position, reversal, names) }
  }
}

// A revert's own bullet may place it in this copy, or its item may, or neither places it at all.
// Under a fix for this copy, it's a part of that fix, unless the item drops it.
pub spec fn bears_on(
  reversal: Reversal,
  item: LogItem,
  names: [Text],
  component: Component,
) -> Bool {
  is_item_here = item.statement is some(stated) and is_about(stated, names, component)
  is_bullet_here = reversal.statement is some(stated) and is_about(stated, names, component)
  is_under_fix = is_item_here and item.statement?.action is not some(:drop | :revert)
  is_left_open =
    not is_for(reversal.statement, names) and (is_item_here or not is_for(item.statement, names))
  reversal.advisories.any(id => names.has(id))
    and (reversal.is_dropped or not is_under_fix)
    and (is_bullet_here or is_left_open)
}

spec fn has_revert(events: [Event], position: Int, reversal: Reversal, names: [Text]) -> Bool {
  has_patches = every patch in reversal.patches {
    any event in events {
      event.position == position
        and event.effect is :reverts_fix(:certain, _)
        and event.reverts_with(patch)
    }
  }

  has_patches
    and (not is_bare(reversal, names) or has_bare_revert(events, position, reversal.has_pattern))
}

// It has no patch to show for some of what it does, and no other bullet accounts for that.
spec fn is_bare(reversal: Reversal, names: [Text]) -> Bool {
  is_explained =
    not is_for(reversal.statement, names) and reversal.stated_nearby.any(id => names.has(id))
  (reversal.patches.size == 0 or reversal.has_pattern) and not is_explained
}

spec fn has_bare_revert(events: [Event], position: Int, has_pattern: Bool) -> Bool {
  any event in events {
    event.position == position
      and event.effect is :reverts_fix(_, means)
      and (means is :pattern or (means is :no_patch and not has_pattern))
  }
}

// `entries` are newest first, as in a change log.
pub fn notes_of(entries: [Entry], known: Set<Text>) -> List<Notes> {
  // The history is oldest first. It has every upload, since a decision may be about any.
  claim result == entries.reversed().map(entry => notes_in(entry, known))

  var history = List<Notes>()
  for entry in reverse entries { history.push(notes_in(entry, known)) }
  history
}

fn notes_in(entry: Entry, known: Set<Text>) -> Notes {
  claim result.upload == entry.upload
  claim result.reverted_together == result.items.flat_map(it => it.reverted_together)
  claim result.renamings == result.items.flat_map(it => it.renamings)
  claim every item in result.items {
    any bullets in entry.items { item == wording.read(bullets, known) }
  }

  claim every bullets in entry.items {
    item = wording.read(bullets, known)
    result.items.has(item)
      or (item.statement is none
        and item.mentions.size == 0
        and item.dropped.size == 0
        and item.reverted.size == 0
        and item.renamings.size == 0
        and every reversal in item.reversals { reversal.advisories.size == 0 })
  }

  claim every bullets in entry.items {
    every patch in wording.read(bullets, known).named_patches { result.named_patches.has(patch) }
  }

  all = entry.items.map(item => wording.read(item, known))
  items = all.filter(item => matters(item))
  Frozen.of(UploadNotes {
    upload: entry.upload,
    items,
    reverted_together: items.flat_map(it => it.reverted_together),
    renamings: items.flat_map(it => it.renamings),
    named_patches: all.flat_map(it => it.named_patches),
  })
}

fn matters(item: LogItem) -> Bool {
  item.statement is not none
    or not item.mentions.is_empty()
    or not item.dropped.is_empty()
    or not item.reverted.is_empty()
    or not item.renamings.is_empty()
    or item.reversals.any(it => not it.advisories.is_empty())
}

// Returns whether an item names the advisory, for whichever copy.
pub fn speaks_of(item: LogItem, names: [Text]) -> Bool {
  claim result == (names_advisory(item, names) or reverts_advisory(item, names))

  (item.statement is some(stated) and stated.advisories.any(id => names.has(id)))
    or item.mentions.any(id => names.has(id))
    or item.reversals.any(it => it.advisories.any(id => names.has(id)))
}

// `names` are the advisory's, and `copies` are all that it names in the release. An upload is
// published all at once, so the order in which its items were written doesn't count.
pub fn events_for(
  history: [Notes],
  names: [Text],
  component: Component,
  copies: [Match],
) -> List<Event> {
  // Whatever counts toward a fix was stated for this advisory and this copy, and names a patch.
  claim every event in result {
    if event.effect is :adds(_, patches) {
      patches.size > 0 and is_stated(history, names, component, event)
    }
  }

  // No event is made up, no item is lost, and the uploads stay in order.
  claim are_from(result, history, names, component)
  claim every position, notes in history {
    every item in notes.items { is_heard(item, position, names, component, result) }
  }

  claim every at, event in result {
    every later in at..result.size { event.position <= result[later].position }
  }

  var events = List<Event>()
  for position, notes in history {
    add_upload(edit events, position, notes, names, component, copies)
  }

  events
}

// This and `add_item` are inline because they run for each advisory on each upload of its package.
inline fn add_upload(
  edit events: List<Event>,
  position: Size,
  notes: Notes,
  names: [Text],
  component: Component,
  copies: [Match],
) {
  claim (old events).is_prefix_of(events)
  claim every item in notes.items { is_heard(item, position, names, component, events) }
  claim every at, event in events {
    if at >= (old events).size {
      event.position == position
        and event.upload == notes.upload
        and any item in notes.items { comes_from(event, item, names, component) }
    }
  }

  start = events.size
  for item in notes.items {
    add_item(edit events, item, notes.upload, position, names, component, copies)
  }

  spec unsorted = events
  if events.size > start + 1 { events[start..].sort_by(event => event.turn()) }
  prove every event in unsorted[start..] { events[start..].has(event) }
  prove every item in notes.items { is_heard(item, position, names, component, events) } by {
    is_still_heard(item, position, names, component, unsorted, events)
  }
}

proof fn is_still_heard(
  item: LogItem,
  position: Int,
  names: [Text],
  component: Component,
  before: [Event],
  after: [Event],
) {
  require is_heard(item, position, names, component, before),
    every event in before { after.has(event) }
  claim is_heard(item, position, names, component, after)
}

pub spec fn are_from(
  events: [Event],
  history: [Notes],
  names: [Text],
  component: Component,
) -> Bool {
  every event in events {
    history.get(event.position) is some(notes)
      and notes.upload == event.upload
      and any item in notes.items { comes_from(event, item, names, component) }
  }
}

inline fn add_item(
  edit events: List<Event>,
  item: LogItem,
  upload: Upload,
  position: Size,
  names: [Text],
  component: Component,
  copies: [Match],
) {
  claim (old events).is_prefix_of(events) and is_heard(item, position, names, component, events)
  claim every at, event in events {
    if at >= (old events).size {
      event.position == position
        and event.upload == upload
        and comes_from(event, item, names, component)
    }
  }

  stated = effect_of(item, names, component, copies)
  if not item.reversals.is_empty() {
    reverts = reverts_in(item, upload, position, names, component, copies)
    events.extend(reverts)

    // A revert takes the whole fix away, so only a new fix has anything to add.
    is_reverted = reverts.any(it => it.effect is :reverts_fix(:certain, _))
    if is_reverted and stated is not some(:adds(_, _)) { return }
  }

  if stated is some(effect) { events.push(Event { effect, upload, position }) }
  if not item.dropped.is_empty() {
    events.push(Event { effect: :drops_patches(item.dropped), upload, position })
  }

  if not item.reverted.is_empty() and stated is none | some(:unclear) {
    events.push(Event { effect: :reverts_patches(item.reverted), upload, position })
  }
}

// Returns what an item's reverts do to this advisory's fix in this copy.
fn reverts_in(
  item: LogItem,
  upload: Upload,
  position: Size,
  names: [Text],
  component: Component,
  copies: [Match],
) -> List<Event> {
  claim every reversal in item.reversals {
    if bears_on(reversal, item, names, component) { has_revert(result, position, reversal, names) }
  }

  claim every event in result {
    event.position == position
      and event.upload == upload
      and event.effect is :reverts_fix(_, _)
      and reverts_advisory(item, names)
  }

  opening = about(names, item.statement)
  is_under_fix = opening is some(stated) and stated.action is not :drop | :revert
  var undoing = List<Text>(), is_certain = false, is_possible = false, has_pattern = false
  for at, reversal in item.reversals {
    invariant every earlier in item.reversals[..at] {
      if bears_on(earlier, item, names, component) {
        (every patch in earlier.patches { undoing.has(patch) })
          and (not is_bare(earlier, names) or is_certain or is_possible)
          and (has_pattern or not earlier.has_pattern)
      }
    }

    if not reversal.advisories.any(id => names.has(id)) { continue }
    own = about(names, reversal.statement)

    // Under "Fix CVE-1", a revert is a part of that fix, unless it's stated for some other copy.
    if is_under_fix and not reversal.is_dropped and opening is some(stated) {
      if own is none or scope_of(stated, component, copies) is :this_copy { continue }
    }

    scope = reach_of(own, opening, component, copies)
    if scope is :another_copy { continue }

    undoing.extend(reversal.patches)
    if reversal.has_pattern { has_pattern = true }
    if not reversal.patches.is_empty() and not reversal.has_pattern { continue }

    if own is none and reversal.stated_nearby.any(id => names.has(id)) {
      continue  // It only says more about the bullet that states the revert.
    } else if scope is :this_copy
        and (own is not none or (opening is not none and not is_under_fix)) {
      is_certain = true
    } else {
      is_possible = true
    }
  }

  // A revert with no patch is kept apart, so that it doesn't end when a neighbor's patch goes.
  unnamed: Means = if has_pattern { :pattern } else { :no_patch }
  var events = List<Event>()
  if is_certain {
    events.push(Event { effect: :reverts_fix(:certain, unnamed), upload, position })
  }

  if not undoing.is_empty() {
    events.push(Event { effect: :reverts_fix(:certain, :patches(undoing)), upload, position })
  }

  if is_possible {
    events.push(Event { effect: :reverts_fix(:possible, unnamed), upload, position })
  }

  events
}

fn about(names: [Text], statement: Statement?) -> Statement? {
  stated = try statement
  if stated.advisories.any(id => names.has(id)) { stated } else { none }
}

// Returns whether a revert is in this copy, given what its own bullet and its item open with. One
// that names no bundle may be under prose that does, so only the item's statement rules a copy out.
fn reach_of(own: Statement?, opening: Statement?, component: Component, copies: [Match]) -> Scope {
  is_placed =
    own is some(it) and (it.is_decided or it.bundle is not none or component.bundle is none)
  stated = (if is_placed { own } else { opening }) else return :this_copy
  scope_of(stated, component, copies)
}

// Returns what an item says of this advisory's fix in this copy, or none if it's about another.
fn effect_of(item: LogItem, names: [Text], component: Component, copies: [Match]) -> Effect? {
  if item.statement is some(stated) and stated.advisories.any(id => names.has(id)) {
    return match scope_of(stated, component, copies) {
      :another_copy => none
      :ambiguous => :unclear
      :this_copy => stated_effect(stated.action, item.fix_patches())
    }
  }

  if item.mentions.any(id => names.has(id)) { :unclear } else { none }
}

fn stated_effect(action: Action, patches: [Text]) -> Effect {
  match action {
    :drop => :drops_fix
    :revert =>
      :reverts_fix(:certain, if patches.is_empty() { :no_patch } else { :patches(patches) })
    _ if patches.is_empty() => :unclear
    :fix => :adds(:whole, patches)
    :partial_fix => :adds(:part, patches)
    :completion => :adds(:rest, patches)
  }
}

// Returns what an item states of this advisory's fix, with or without patches, unless that's for
// another copy. One that names no bundle is for a bundled copy if the package has no other kind.
pub fn may_state(item: LogItem, names: [Text], component: Component, copies: [Match]) -> Action? {
  claim if result is some(action) {
    is_for(item.statement, names) and item.statement?.action == action
  }

  claim if item.statement is some(stated) and is_about(stated, names, component) {
    result == stated.action
  }

  stated = try about(names, item.statement)
  is_unplaced = stated.bundle is none
    and not copies.any(
      it => it.component.package == component.package and it.component.bundle is none
    )
  if is_unplaced or scope_of(stated, component, copies) is not :another_copy {
    stated.action
  } else {
    none
  }
}

fn scope_of(stated: Statement, component: Component, copies: [Match]) -> Scope {
  scope = scope_by_label(stated, component)
  if scope is not :another_copy or component.bundle is none or stated.action is :fix {
    return scope
  }

  // A setback would be lost if it were left to another copy, and the package had no such copy.
  has_other = copies.any(it => {
    it.component.package == component.package and scope_by_label(stated, it.component) is :this_copy
  })

  if has_other { :another_copy } else { :ambiguous }
}

fn scope_by_label(stated: Statement, component: Component) -> Scope {
  if stated.is_decided { return :this_copy }
  label = stated.bundle
    else return if component.bundle is none { :this_copy } else { :another_copy }
  bundle = component.bundle else return :another_copy
  path = bundle.path.map(it => it.lower_ascii())
  if path == label { return :this_copy }
  if component.names.has(label) {
    return if component.has_twin { :ambiguous } else { :this_copy }
  }

  // Other words may have run on around the bundle's name. A drop or a revert could then be in any.
  is_run_on = (stated.action is :drop | :revert and label.has(' '))
    or words_of(label).any(word => path == word or component.names.has(word))
  if is_run_on { :ambiguous } else { :another_copy }
}
