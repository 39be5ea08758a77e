// The distribution's package server. README.md has its format.
import json { Json }
import tasks
import time
import ./advisory { Advisories }
import ./changelog { Entry }
import ./history { Logs }
import ./inventory { Inventory, LogName, Package, Rename, Renames }
import ./name { Name }
import ./naming
import ./patch_path { patch_name }
import ./report { Contents, Shipped }
import ./service { Service, Unreadable }

pub data Release is Json { name: Name, supported_until: time.Date? }

pub data Distribution is Json { releases: List<Release>, renames: List<Rename> = [] }

data Listing is Json { packages: List<Package> }

const max_calls_at_once = 8

pub fn distribution(server: Service) -> Distribution {
  listed = server.get_json<Distribution>("/distribution")
  var seen = Set<Text>()
  for release in listed.releases {
    if not seen.add(release.name) {
      fail Unreadable { problem: "{release.name} is listed twice" }
    }
  }

  listed
}

pub fn Release.is_supported(self, today: time.Date) -> Bool {
  today <= (@supported_until else today)
}

// What can't be read is returned as such, so that the rest of the report still gets made.
pub fn contents(
  server: Service,
  release: Str,
  renames: Renames,
  advisories: Advisories,
) -> Contents {
  claim if Service.get_json<Listing> failed _ { result is :unreadable(_) }

  // The inventory has every package that the server lists, and every copy in those.
  claim if result is :listed(shipped) {
    any Service.get_json<Listing>(_, _) returned listing {
      listing.packages.size > 0 and are_as_listed(shipped.inventory.packages, listing.packages)
    }
  }

  claim if result is :listed(Shipped { inventory: stock, .. }) {
    inventory.are_copies_in(stock.components, stock.packages, renames.listed)
  }

  // Each history is the one that was read for that package, and none that's needed is missing.
  claim if result is :listed(shipped) {
    every position, past in shipped.histories {
      any history_of(_, package, _) returned loaded {
        shipped.inventory.packages.get(position) == package and loaded == past
      }
    }
  }

  claim if result is :listed(shipped) {
    every position in report.packages_to_read(advisories, shipped.inventory) {
      shipped.histories.has(position)
    }
  }

  // A change log is searched for every name of every advisory.
  claim before history_of(_, _, ids) {
    every _, it in advisories.by_id {
      every name in it.names() { ids.has(name) }
    }
  }

  listing = server.get_json<Listing>("/releases/{release}") catch e {
    return :unreadable(e.problem)
  }

  // An empty list would close every advisory, and no real release is empty.
  if listing.packages.is_empty() { return :unreadable("it has no packages") }
  packages = with_plain_patch_names(listing.packages) catch e { return :unreadable(e.problem) }

  var known = Set<Text>()
  for _, it in advisories.by_id { known.extend(it.names()) }

  inventory = Inventory(packages, renames)
  wanted = report.packages_to_read(advisories, inventory)
  histories = tasks.map(wanted, max_tasks: max_calls_at_once, position => {
    (position, history_of(server, inventory.packages[position], known))
  })

  prove every at, position in wanted { histories[at].0 == position }
  index = naming.Index(inventory.packages, known)
  :listed(Shipped { inventory, histories: Map.of_pairs(histories), index })
}

spec fn are_as_listed(packages: [Package], listed: [Package]) -> Bool {
  packages.size == listed.size
    and every at, package in packages { is_as_listed(package, listed[at]) }
}

// Only the folders of its patches have been taken off.
spec fn is_as_listed(package: Package, listed: Package) -> Bool {
  package == Package { ..listed, patches: package.patches }
    and package.patches.size == listed.patches.size
    and every at, patch in package.patches {
      patch.name == patch_name(listed.patches[at].name)
        and patch.commits == listed.patches[at].commits
    }
}

fn with_plain_patch_names(take packages: List<Package>) -> List<Package> {
  claim if succeeds { are_as_listed(result, old packages) }

  for edit package in packages { make_patch_names_plain(edit package) }
  packages
}

fn make_patch_names_plain(edit package: Package) {
  claim if succeeds { is_as_listed(package, old package) }

  for edit patch in package.patches {
    patch.name = Name.of(patch_name(patch.name))
      else fail Unreadable { problem: "{package.name} has a patch with no name" }
  }
}

fn history_of(server: Service, package: Package, known: Set<Text>) -> Logs {
  // One log that fails makes the whole history unreadable, and nothing else does.
  claim (result.history is :unreadable(_)) == (entries_of failed _)

  // A readable history has all of the package's logs, in order, and each of their gaps.
  claim before entries_of(_, log) { package.logs().get(entries_of.calls.size) == log }
  claim if result.history is :readable(notes) {
    entries_of.calls.size == package.logs().size
      and any history.notes_of(entries, ids) returned found {
        entries == entries_of.calls.flat_map(call => call.result else [])
          and ids == known
          and found == notes
          and result.gaps == entries.filter(entry => entry.follows_gap).map(entry => entry.upload)
      }
  }

  var entries = List<Entry>()
  for log in package.logs() {
    invariant entries == entries_of.calls.flat_map(call => call.result else [])

    part = entries_of(server, log) catch e {
      problem = "the change log of {log.name} {log.version} can't be read: {e.problem}"
      return Logs { history: :unreadable(problem) }
    }

    entries.append(part)
  }

  gaps = entries.filter(entry => entry.follows_gap).map(entry => entry.upload)
  Logs { history: :readable(history.notes_of(entries, known)), gaps }
}

fn entries_of(server: Service, log: LogName) -> List<Entry> {
  claim before Service.get_text(_, path) { path == address_of(log) }
  claim if succeeds {
    any Service.get_text(_, _) returned text {
      changelog.history_of(log.name, log.version, text) returns entries and result == entries
    }
  }

  text = server.get_text(address_of(log))
  changelog.history_of(log.name, log.version, text) catch e {
    fail Unreadable { problem: e.problem }
  }
}

fn address_of(log: LogName) -> Url { "/changelogs/{log.name}/{log.version}" }
