// Picks out the events in a package's history that bear on one advisory in one copy of the code.
import ./changelog { Entry, Upload }
import ./inventory { Component, Match }
import ./patch_path { may_be_one_patch }
import ./wording { LogItem, NamedPatch }
import ./wording/renamings { Renaming }
import ./wording/reversals { Group, Reversal }
import ./wording/statements { Action, Statement }
import ./wording/words { words_of }

// The items of one upload that name an advisory, or remove or rename a patch.
pub data UploadNotes {
  upload: Upload,
  items: List<LogItem>,
  reverted_together: List<Group>,   // those of all its items, which are seldom any
  renamings: List<Renaming>,        // likewise
  named_patches: List<NamedPatch>,  // those of every item, even one that's otherwise left out
}

// They're shared, since a history is copied for each fix that the group has decided on.
pub type Notes = Frozen<UploadNotes>

// A readable history is oldest first.
pub type History = readable(List<Notes>) | unreadable(problem: Text)

// All that a package's logs have. `gaps` are the uploads before which entries have been removed.
pub data Logs { history: History, gaps: List<Upload> = [] }

// If an event doesn't name the advisory, it's a drop of just these patches.
pub data Event {
  action: Action,
  upload: Upload,
  position: Size,  // the upload's, in the history
  patches: List<Text>,
  names_advisory: Bool,
  has_pattern: Bool = false,   // it's a revert with no patch only because its patches can't be told
  is_reverting: Bool = false,  // it's a drop of patches that are read with a revert
}

// A revert may give more or fewer leading folders than the fix did.
pub fn Event.names_patch(self, patch: Str) -> Bool {
  @patches.has(patch) or (@is_reverting and @patches.any(it => may_be_one_patch(it, patch)))
}

type Scope = this_copy | another_copy | ambiguous

pub spec fn adds_patches(event: Event) -> Bool { event.action is :fix | :partial_fix | :completion }

// The package's own code takes only statements that name no bundle, and a bundled copy only those
// that name it.
pub spec fn is_about(stated: Statement, names: [Text], component: Component) -> Bool {
  stated.advisories.any(id => names.has(id)) and match (stated.bundle, component.bundle) {
    _ if stated.is_decided => true
    (none, none) => true
    (some(label), some(bundle)) => (component.names.has(label) and not component.has_twin)
      or (bundle.path is some(path) and path.lower_ascii() == label)
    else => false
  }
}

pub spec fn is_stated(history: [Notes], names: [Text], component: Component, event: Event) -> Bool {
  history.get(event.position) is some(notes)
    and notes.upload == event.upload
    and any item in notes.items {
      item.fix_patches() == event.patches and states(item, event.action, names, component)
    }
}

pub spec fn states(item: LogItem, action: Action, names: [Text], component: Component) -> Bool {
  item.statement is some(stated) and stated.action == action and is_about(stated, names, component)
}

spec fn is_for(statement: Statement?, names: [Text]) -> Bool {
  statement is some(stated) and stated.advisories.any(id => names.has(id))
}

pub spec fn states_fix(item: LogItem, names: [Text], component: Component) -> Bool {
  item.fix_patches().size > 0 and states(item, :fix, names, component)
}

pub spec fn names_advisory(item: LogItem, names: [Text]) -> Bool {
  is_for(item.statement, names) or item.mentions.any(id => names.has(id))
}

pub spec fn reverts_advisory(item: LogItem, names: [Text]) -> Bool {
  (item.statement is some(stated)
      and stated.action is :revert | :possible_revert
      and is_for(stated, names))
    or any reversal in item.reversals { reversal.advisories.any(id => names.has(id)) }
}

// An event is no more than its item says.
spec fn comes_from(event: Event, item: LogItem, names: [Text], component: Component) -> Bool {
  is_bare_revert = event.action is :revert | :possible_revert and event.patches.size == 0
  (is_bare_revert or not event.has_pattern) and match event.action {
    :fix | :partial_fix | :completion => event.names_advisory
      and event.patches.size > 0
      and event.patches == item.fix_patches()
      and states(item, event.action, names, component)
    :drop => if event.names_advisory {
      states(item, :drop, names, component)
    } else {
      event.patches == if event.is_reverting { item.reverted } else { item.dropped }
    }
    :revert | :possible_revert => event.names_advisory and reverts_advisory(item, names)
    :unclear => event.names_advisory
      and names_advisory(item, names)
      and not (item.fix_patches().size > 0
        and item.statement is some(stated)
        and stated.action is :fix | :partial_fix | :completion
        and is_about(stated, names, component))
  }
}

// A revert takes the whole fix away, so it stands for whatever else its item says.
spec fn has_event(events: [Event], position: Int, action: Action) -> Bool {
  any event in events {
    event.position == position
      and event.names_advisory
      and (event.action == action or event.action is :revert)
  }
}

spec fn has_drop(events: [Event], position: Int, patches: [Text], is_reverting: Bool) -> Bool {
  patches.size == 0 or any event in events {
    event.position == position
      and (event.action is :revert
        or (event.action is :drop
          and event.patches == patches
          and event.is_reverting == is_reverting))
  }
}

// All that an item says of this advisory and this copy is among the events.
pub spec fn is_heard(
  item: LogItem,
  position: Int,
  names: [Text],
  component: Component,
  events: [Event],
) -> Bool {
  is_stated_here = item.statement is some(stated) and is_about(stated, names, component)
  has_statement = if item.statement is some(stated) and is_stated_here {
    is_clear = item.fix_patches().size > 0 or stated.action is :drop | :revert
    has_event(events, position, if is_clear { stated.action } else { :unclear })
  } else {
    is_for(item.statement, names)
      or not item.mentions.any(id => names.has(id))
      or has_event(events, position, :unclear)
  }

  has_removals = has_drop(events, position, item.dropped, false)
    and (is_stated_here or has_drop(events, position, item.reverted, true))

  has_statement and has_removals and every reversal in item.reversals {
    if bears_on(reversal, item, names, component) { has_revert(events, position, reversal, names) }
  }
}

// A revert's own bullet may place it in this copy, or its item may, or neither places it at all.
// Under a fix for this copy, it's a part of that fix, unless the item drops it.
pub spec fn bears_on(
  reversal: Reversal,
  item: LogItem,
  names: [Text],
  component: Component,
) -> Bool {
  is_item_here = item.statement is some(stated) and is_about(stated, names, component)
  is_bullet_here = reversal.statement is some(stated) and is_about(stated, names, component)
  is_under_fix = is_item_here and item.statement?.action is not some(:drop | :revert)
  is_left_open =
    not is_for(reversal.statement, names) and (is_item_here or not is_for(item.statement, names))
  reversal.advisories.any(id => names.has(id))
    and (reversal.is_dropped or not is_under_fix)
    and (is_bullet_here or is_left_open)
}

spec fn has_revert(events: [Event], position: Int, reversal: Reversal, names: [Text]) -> Bool {
  has_patches = every patch in reversal.patches {
    any event in events {
      event.position == position and event.action is :revert and event.patches.has(patch)
    }
  }

  has_patches
    and (not is_bare(reversal, names) or has_bare_revert(events, position, reversal.has_pattern))
}

// It has no patch to show for some of what it does, and no other bullet accounts for that.
spec fn is_bare(reversal: Reversal, names: [Text]) -> Bool {
  is_explained =
    not is_for(reversal.statement, names) and reversal.stated_nearby.any(id => names.has(id))
  (reversal.patches.size == 0 or reversal.has_pattern) and not is_explained
}

spec fn has_bare_revert(events: [Event], position: Int, has_pattern: Bool) -> Bool {
  any event in events {
    event.position == position
      and event.names_advisory
      and event.action is :revert | :possible_revert
      and event.patches.size == 0
      and (event.has_pattern or not has_pattern)
  }
}

// `entries` are newest first, as in a change log.
pub fn notes_of(entries: [Entry], known: Set<Text>) -> List<Notes> {
  // The history is oldest first. It has every upload, since a decision may be about any.
  claim result == entries.reversed().map(entry => notes_in(entry, known))

  var history = List<Notes>()
  for entry in reverse entries { history.push(notes_in(entry, known)) }
  history
}

fn notes_in(entry: Entry, known: Set<Text>) -> Notes {
  claim result.upload == entry.upload
  claim result.reverted_together == result.items.flat_map(it => it.reverted_together)
  claim result.renamings == result.items.flat_map(it => it.renamings)
  claim every item in result.items {
    any bullets in entry.items { item == wording.read(bullets, known) }
  }

  claim every bullets in entry.items {
    item = wording.read(bullets, known)
    result.items.has(item)
      or (item.statement is none
        and item.mentions.size == 0
        and item.dropped.size == 0
        and item.reverted.size == 0
        and item.renamings.size == 0
        and every reversal in item.reversals { reversal.advisories.size == 0 })
  }

  claim every bullets in entry.items {
    every patch in wording.read(bullets, known).named_patches { result.named_patches.has(patch) }
  }

  all = entry.items.map(item => wording.read(item, known))
  items = all.filter(item => matters(item))
  Frozen.of(UploadNotes {
    upload: entry.upload,
    items,
    reverted_together: items.flat_map(it => it.reverted_together),
    renamings: items.flat_map(it => it.renamings),
    named_patches: all.flat_map(it => it.named_patches),
  })
}

fn matters(item: LogItem) -> Bool {
  item.statement is not none
    or not item.mentions.is_empty()
    or not item.dropped.is_empty()
    or not item.reverted.is_empty()
    or not item.renamings.is_empty()
    or item.reversals.any(it => not it.advisories.is_empty())
}

// Returns whether an item names the advisory, for whichever copy.
pub fn speaks_of(item: LogItem, names: [Text]) -> Bool {
  claim result == (names_advisory(item, names) or reverts_advisory(item, names))

  (item.statement is some(stated) and stated.advisories.any(id => names.has(id)))
    or item.mentions.any(id => names.has(id))
    or item.reversals.any(it => it.advisories.any(id => names.has(id)))
}

// `names` are the advisory's, and `copies` are all that it names in the release. An upload is
// published all at once, so the order in which its items were written doesn't count.
pub fn events_for(
  history: [Notes],
  names: [Text],
  component: Component,
  copies: [Match],
) -> List<Event> {
  // Whatever counts toward a fix was stated for this advisory and this copy, and names a patch.
  claim every event in result {
    if adds_patches(event) {
      event.patches.size > 0 and is_stated(history, names, component, event)
    }
  }

  // No event is made up, no item is lost, and the uploads stay in order.
  claim are_from(result, history, names, component)
  claim every position, notes in history {
    every item in notes.items { is_heard(item, position, names, component, result) }
  }

  claim every at, event in result {
    every later in at..result.size { event.position <= result[later].position }
  }

  var events = List<Event>()
  for position, notes in history {
    add_upload(edit events, position, notes, names, component, copies)
  }

  events
}

// This and `add_item` are inline because they run for each advisory on each upload of its package.
inline fn add_upload(
  edit events: List<Event>,
  position: Size,
  notes: Notes,
  names: [Text],
  component: Component,
  copies: [Match],
) {
  claim (old events).is_prefix_of(events)
  claim every item in notes.items { is_heard(item, position, names, component, events) }
  claim every at, event in events {
    if at >= (old events).size {
      event.position == position
        and event.upload == notes.upload
        and any item in notes.items { comes_from(event, item, names, component) }
    }
  }

  start = events.size
  for item in notes.items {
    add_item(edit events, item, notes.upload, position, names, component, copies)
  }

  spec unsorted = events
  if events.size > start + 1 { events[start..].sort_by(event => event.turn()) }
  prove every event in unsorted[start..] { events[start..].has(event) }
  prove every item in notes.items { is_heard(item, position, names, component, events) } by {
    is_still_heard(item, position, names, component, unsorted, events)
  }
}

proof fn is_still_heard(
  item: LogItem,
  position: Int,
  names: [Text],
  component: Component,
  before: [Event],
  after: [Event],
) {
  require is_heard(item, position, names, component, before),
    every event in before { after.has(event) }
  claim is_heard(item, position, names, component, after)
}

pub spec fn are_from(
  events: [Event],
  history: [Notes],
  names: [Text],
  component: Component,
) -> Bool {
  every event in events {
    history.get(event.position) is some(notes)
      and notes.upload == event.upload
      and any item in notes.items { comes_from(event, item, names, component) }
  }
}

inline fn add_item(
  edit events: List<Event>,
  item: LogItem,
  upload: Upload,
  position: Size,
  names: [Text],
  component: Component,
  copies: [Match],
) {
  claim (old events).is_prefix_of(events) and is_heard(item, position, names, component, events)
  claim every at, event in events {
    if at >= (old events).size {
      event.position == position
        and event.upload == upload
        and comes_from(event, item, names, component)
    }
  }

  action = action_of(item, names, component, copies)
  if not item.reversals.is_empty() {
    reverts = reverts_in(item, upload, position, names, component, copies)
    events.extend(reverts)

    // A revert takes the whole fix away, so only a new fix has anything to add.
    is_new_fix = action is some(:fix | :partial_fix | :completion)
    if reverts.any(it => it.action is :revert) and not is_new_fix { return }
  }

  if action is some(named) {
    events.push(Event {
      action: named,
      upload,
      position,
      patches: item.fix_patches(),
      names_advisory: true,
    })
  }

  if not item.dropped.is_empty() { events.push(drop_of(item.dropped, upload, position)) }
  if not item.reverted.is_empty() and action is none | some(:unclear) {
    events.push(Event { ..drop_of(item.reverted, upload, position), is_reverting: true })
  }
}

fn drop_of(patches: [Text], upload: Upload, position: Size) -> Event {
  Event { action: :drop, upload, position, patches, names_advisory: false }
}

// Within an upload, a drop of the whole fix comes before a drop of patches, which would hide those
// from it. Only drops of patches can tie, and they have one effect in any order.
fn Event.turn(self) -> (Int, Bool, [Text]) {
  (Int(@action), not @names_advisory, if @names_advisory { @patches[..] } else { [] })
}

// Returns what an item's reverts do to this advisory's fix in this copy.
fn reverts_in(
  item: LogItem,
  upload: Upload,
  position: Size,
  names: [Text],
  component: Component,
  copies: [Match],
) -> List<Event> {
  claim every reversal in item.reversals {
    if bears_on(reversal, item, names, component) { has_revert(result, position, reversal, names) }
  }

  claim every event in result {
    event.position == position
      and event.upload == upload
      and event.names_advisory
      and event.action is :revert | :possible_revert
      and reverts_advisory(item, names)
      and (event.patches.size == 0 or not event.has_pattern)
  }

  opening = about(names, item.statement)
  is_under_fix = opening is some(stated) and stated.action is not :drop | :revert
  var undoing = List<Text>(), is_certain = false, is_possible = false, has_pattern = false
  for at, reversal in item.reversals {
    invariant every earlier in item.reversals[..at] {
      if bears_on(earlier, item, names, component) {
        (every patch in earlier.patches { undoing.has(patch) })
          and (not is_bare(earlier, names) or is_certain or is_possible)
          and (has_pattern or not earlier.has_pattern)
      }
    }

    if not reversal.advisories.any(id => names.has(id)) { continue }
    own = about(names, reversal.statement)

    // Under "Fix CVE-1", a revert is a part of that fix, unless it's stated for some other copy.
    if is_under_fix and not reversal.is_dropped and opening is some(stated) {
      if own is none or scope_of(stated, component, copies) is :this_copy { continue }
    }

    scope = reach_of(own, opening, component, copies)
    if scope is :another_copy { continue }

    undoing.extend(reversal.patches)
    if reversal.has_pattern { has_pattern = true }
    if not reversal.patches.is_empty() and not reversal.has_pattern { continue }

    if own is none and reversal.stated_nearby.any(id => names.has(id)) {
      continue  // It only says more about the bullet that states the revert.
    } else if scope is :this_copy
        and (own is not none or (opening is not none and not is_under_fix)) {
      is_certain = true
    } else {
      is_possible = true
    }
  }

  // A revert with no patch is kept apart, so that it doesn't end when a neighbor's patch goes.
  bare = Event { action: :revert, upload, position, patches: [], names_advisory: true, has_pattern }
  var events = List<Event>()
  if is_certain { events.push(bare) }
  if not undoing.is_empty() {
    events.push(Event { ..bare, patches: undoing, has_pattern: false })
  }

  if is_possible { events.push(Event { ..bare, action: :possible_revert }) }
  events
}

fn about(names: [Text], statement: Statement?) -> Statement? {
  stated = try statement
  if stated.advisories.any(id => names.has(id)) { stated } else { none }
}

// Returns whether a revert is in this copy, given what its own bullet and its item open with. One
// that names no bundle may be under prose that does, so only the item's statement rules a copy out.
fn reach_of(own: Statement?, opening: Statement?, component: Component, copies: [Match]) -> Scope {
  is_placed =
    own is some(it) and (it.is_decided or it.bundle is not none or component.bundle is none)
  stated = (if is_placed { own } else { opening }) else return :this_copy
  scope_of(stated, component, copies)
}

// Returns what an item says of this advisory's fix in this copy, or none if it's about another.
fn action_of(item: LogItem, names: [Text], component: Component, copies: [Match]) -> Action? {
  if item.statement is some(stated) and stated.advisories.any(id => names.has(id)) {
    is_unverifiable = item.fix_patches().is_empty() and stated.action is not :drop | :revert
    return match scope_of(stated, component, copies) {
      :another_copy => none
      :ambiguous => :unclear
      :this_copy => if is_unverifiable { :unclear } else { stated.action }
    }
  }

  if item.mentions.any(id => names.has(id)) { :unclear } else { none }
}

// Returns what an item states of this advisory's fix, with or without patches, unless that's for
// another copy. One that names no bundle is for a bundled copy if the package has no other kind.
pub fn may_state(item: LogItem, names: [Text], component: Component, copies: [Match]) -> Action? {
  claim if result is some(action) {
    is_for(item.statement, names) and item.statement?.action == action
  }

  claim if item.statement is some(stated) and is_about(stated, names, component) {
    result == stated.action
  }

  stated = try about(names, item.statement)
  is_unplaced = stated.bundle is none
    and not copies.any(
      it => it.component.package == component.package and it.component.bundle is none
    )
  if is_unplaced or scope_of(stated, component, copies) is not :another_copy {
    stated.action
  } else {
    none
  }
}

fn scope_of(stated: Statement, component: Component, copies: [Match]) -> Scope {
  scope = scope_by_label(stated, component)
  if scope is not :another_copy or component.bundle is none or stated.action is :fix {
    return scope
  }

  // A setback would be lost if it were left to another copy, and the package had no such copy.
  has_other = copies.any(it => {
    it.component.package == component.package and scope_by_label(stated, it.component) is :this_copy
  })

  if has_other { :another_copy } else { :ambiguous }
}

fn scope_by_label(stated: Statement, component: Component) -> Scope {
  if stated.is_decided { return :this_copy }
  label = stated.bundle
    else return if component.bundle is none { :this_copy } else { :another_copy }
  bundle = component.bundle else return :another_copy
  path = bundle.path.map(it => it.lower_ascii())
  if path == label { return :this_copy }
  if component.names.has(label) {
    return if component.has_twin { :ambiguous } else { :this_copy }
  }

  // Other words may have run on around the bundle's name. A drop or a revert could then be in any.
  is_run_on = (stated.action is :drop | :revert and label.has(' '))
    or words_of(label).any(word => path == word or component.names.has(word))
  if is_run_on { :ambiguous } else { :another_copy }
}
