// What a release ships: each package's own code and each library that it bundles, under every name
// that an advisory may use for it.
import json { Json }
import ./advisory { Range }
import ./version

pub type Name = Text where not it.is_blank(), "can't be blank"

pub data Rename is Json { from: Name, to: Name }

// A patch that the published package applies, and the upstream commits that it carries.
pub data Patch is Json { name: Name, commits: List<Name> = [] }

pub data Bundle is Json { project: Name, version: Text?, path: Name? }

pub data LogName is Json { name: Name, version: Name }

pub data Package is Json {
  name: Name,
  version: Name,
  project: Name?,
  earlier_logs: List<LogName> = [],
  patches: List<Patch> = [],
  bundles: List<Bundle> = [],
}

// One copy of a project's code, which is the package's own if it has no bundle.
pub data Component {
  package: Size,  // its position in the release's packages
  bundle: Bundle?,
  names: List<Text>,  // in lower case
  upstream: Text?,
  has_twin: Bool,  // the package bundles the same project elsewhere too
}

// A component that an advisory names, and the ranges that it gives for it.
pub data Match { component: Component, ranges: List<Range> }

pub type Inventory {
  pub readonly packages: List<Package>,
  components: List<Component> = [],
  by_name: Map<Text, List<Size>> = Map(),
}

// Renames are followed both ways, since an old release keeps a name that advisories have left.
pub type Renames { neighbors: Map<Text, List<Text>>, pub readonly listed: ProofOnly<List<Rename>> }
  claim has_just(@neighbors, @listed)

spec fn has_just(neighbors: Map<Text, List<Text>>, renames: [Rename]) -> Bool {
  has_all = every rename in renames {
    leads_to(neighbors, key(rename.from), key(rename.to))
      and leads_to(neighbors, key(rename.to), key(rename.from))
  }

  has_all and every name, others in neighbors {
    every other in others {
      any rename in renames {
        (key(rename.from) == name and key(rename.to) == other)
          or (key(rename.to) == name and key(rename.from) == other)
      }
    }
  }
}

spec fn leads_to(neighbors: Map<Text, List<Text>>, from: Text, to: Text) -> Bool {
  neighbors.get(from) is some(others) and others.has(to)
}

pub fn Renames.new(renames: [Rename]) -> Renames {
  claim result.listed == renames

  var neighbors = Map<Text, List<Text>>()
  for at, rename in renames {
    invariant has_just(neighbors, renames[..at])

    neighbors.get_or_insert(key(rename.from), []).push(key(rename.to))
    neighbors.get_or_insert(key(rename.to), []).push(key(rename.from))
  }

  Renames { neighbors, listed: proof_only(renames) }
}

fn key(name: Str) -> Text { name.trim().lower_ascii() }

// No rename leads into or out of this group, so it has every name at the end of any chain of them.
spec fn is_closed(group: [Text], renames: [Rename]) -> Bool {
  every rename in renames { group.has(key(rename.from)) == group.has(key(rename.to)) }
}

spec fn covers(group: [Text], names: [Text], renames: [Rename]) -> Bool {
  is_closed(group, renames) and every name in names { group.has(key(name)) }
}

// It's the smallest closed group that has these names.
spec fn is_family(family: [Text], names: [Text], renames: [Rename]) -> Bool {
  covers(family, names, renames) and every group: List<Text> {
    if covers(group, names, renames) {
      every name in family { group.has(name) }
    }
  }
}

// Returns these names, and all that renames lead to from them.
fn Renames.family(self, names: [Text]) -> List<Text> {
  claim is_family(result, names, @listed)

  var pending = names.map(name => key(name)), family = Set<Text>()
  while pending.pop() is some(name) {
    invariant every given in names { family.has(key(given)) or pending.has(key(given)) }
    invariant every member in family {
      every other in @neighbors.get(member) else [] { family.has(other) or pending.has(other) }
    }

    invariant every group: List<Text> {
      if covers(group, names, @listed) {
        (every member in family { group.has(member) })
          and every member in pending { group.has(member) }
      }
    }

    if family.add(name) and @neighbors.get(name) is some(others) { pending.extend(others) }
  }

  prove pending.is_empty()
  prove every rename in @listed { family.has(key(rename.from)) == family.has(key(rename.to)) } by {
    prove leads_to(@neighbors, key(rename.from), key(rename.to))
    prove leads_to(@neighbors, key(rename.to), key(rename.from))
  }

  prove every name: Text { family.keys().has(name) == family.has(name) }
  prove is_closed(family.keys(), @listed)
  family.keys()
}

pub fn Inventory.new(packages: [Package], renames: Renames) -> Inventory {
  var inventory = Inventory { packages }
  for position, package in packages {
    var own: List<Text> = [package.name]
    if package.project is some(project) { own.push(project) }
    for log in package.earlier_logs { own.push(log.name) }
    inventory.add(Component {
      package: position,
      bundle: none,
      names: renames.family(own),
      upstream: version.upstream_of(package.version),
      has_twin: false,
    })

    bundled = package.bundles.map(bundle => key(bundle.project))
    for bundle in package.bundles {
      names = renames.family([bundle.project])
      has_twin = bundled.count(project => names.has(project)) > 1
      upstream = bundle.version
      inventory.add(Component { package: position, bundle, names, upstream, has_twin })
    }
  }

  inventory
}

fn Inventory.add(edit self, take component: Component) {
  for name in component.names { @by_name.get_or_insert(name, []).push(@components.size) }
  @components.push(component)
}

// Returns each component that these ranges name, once, whatever its version.
pub fn Inventory.matches(self, ranges: [Range]) -> List<Match> {
  var found = Map<Size, Match>()
  for range in ranges {
    positions = @by_name.get(key(range.project)) else continue
    for position in positions {
      edit entry =
        found.get_or_insert(position, Match { component: @components[position], ranges: [] })
      entry.ranges.push(range)
    }
  }

  found.values()
}

// Returns the change logs that make up this package's history, newest first.
pub fn Package.logs(self) -> List<LogName> {
  claim result == [LogName { name: @name, version: @version }] + @earlier_logs

  var logs: List<LogName> = [LogName { name: @name, version: @version }]
  logs.extend(@earlier_logs)
  logs
}
