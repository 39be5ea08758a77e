// What a release ships: each package's own code and each library that it bundles, under every name
// that an advisory may use for it.
part proofs/inventory

import json { Json }
import ./advisory { Range }
import ./name { Name, name_key }
import ./patch_path { may_be_one_patch }
import ./version

pub data Rename is Json { from: Name, to: Name }

// A patch that the published package applies, and the upstream commits that it carries.
pub data Patch is Json { name: Name, commits: List<Name> = [] }

pub data Bundle is Json { project: Name, version: Text?, path: Name? }

pub data LogName is Json { name: Name, version: Name }

pub data Package is Json {
  name: Name,
  version: Name,
  project: Name?,
  earlier_logs: List<LogName> = [],
  patches: List<Patch> = [],
  bundles: List<Bundle> = [],
}

// One copy of a project's code, which is the package's own if it has no bundle.
pub data Component {
  package: Size,  // its position in the release's packages
  bundle: Bundle?,
  names: List<Text>,  // in lower case
  upstream: Text?,
  has_twin: Bool,  // the package bundles the same project elsewhere too
}

// A component that an advisory names, and the ranges that it gives for it.
pub data Match { component: Component, ranges: List<Range> }

pub type Inventory {
  pub readonly packages: List<Package>,
  pub readonly components: List<Component>,
  by_name: Map<Text, List<Size>>,
}
  claim is_index(@by_name, @components)

// Renames are followed both ways, since an old release keeps a name that advisories have left.
pub type Renames { neighbors: Map<Text, List<Text>>, pub readonly listed: ProofOnly<List<Rename>> }
  claim has_just(@neighbors, @listed)

pub fn Renames.new(renames: [Rename]) -> Renames {
  claim result.listed == renames

  var neighbors = Map<Text, List<Text>>()
  for at, rename in renames {
    invariant has_just(neighbors, renames[..at])

    neighbors.get_or_insert(name_key(rename.from), []).push(name_key(rename.to))
    neighbors.get_or_insert(name_key(rename.to), []).push(name_key(rename.from))
  }

  Renames { neighbors, listed: proof_only(renames) }
}

// No rename leads into or out of this group, so it has every name at the end of any chain of them.
spec fn is_closed(group: [Text], renames: [Rename]) -> Bool {
  every rename in renames {
    group.has(name_key(rename.from)) == group.has(name_key(rename.to))
  }
}

spec fn covers(group: [Text], names: [Text], renames: [Rename]) -> Bool {
  is_closed(group, renames) and every name in names { group.has(name_key(name)) }
}

// It's the smallest closed group that has these names.
spec fn is_family(family: [Text], names: [Text], renames: [Rename]) -> Bool {
  covers(family, names, renames) and every group: List<Text> {
    if covers(group, names, renames) {
      every name in family { group.has(name) }
    }
  }
}

// Returns these names, and all that renames lead to from them.
fn Renames.family(self, names: [Text]) -> List<Text> {
  claim is_family(result, names, @listed)

  var pending = names.map(name => name_key(name)), family = Set<Text>()
  while pending.pop() is some(name) {
    invariant every given in names { family.has(name_key(given)) or pending.has(name_key(given)) }
    invariant every member in family {
      every other in @neighbors.get(member) else [] { family.has(other) or pending.has(other) }
    }

    invariant every group: List<Text> {
      if covers(group, names, @listed) {
        (every member in family { group.has(member) })
          and every member in pending { group.has(member) }
      }
    }

    if family.add(name) and @neighbors.get(name) is some(others) { pending.extend(others) }
  }

  prove pending.is_empty()
  prove every rename in @listed {
    family.has(name_key(rename.from)) == family.has(name_key(rename.to))
  } by {
    prove leads_to(@neighbors, name_key(rename.from), name_key(rename.to))
    prove leads_to(@neighbors, name_key(rename.to), name_key(rename.from))
  }

  prove every name: Text { family.keys().has(name) == family.has(name) }
  prove is_closed(family.keys(), @listed)
  family.keys()
}

// The package's own code, under its name, upstream's and its earlier ones.
spec fn is_own_code(component: Component, package: Package, renames: [Rename]) -> Bool {
  project: [Text] = if package.project is some(name) { [name] } else { [] }
  component.bundle is none
    and is_family(
      component.names,
      [package.name] + project + package.earlier_logs.map(log => log.name),
      renames,
    )
    and component.upstream == version.upstream_of(package.version)
    and not component.has_twin
}

// A bundled copy has neither the names nor the version of the package that it's in.
spec fn is_bundled(component: Component, package: Package, renames: [Rename]) -> Bool {
  component.bundle is some(bundle)
    and package.bundles.has(bundle)
    and is_family(component.names, [bundle.project], renames)
    and component.upstream == bundle.version
    and component.has_twin
      == (package.bundles.count(other => component.names.has(name_key(other.project))) > 1)
}

// There's a component for each package's own code and each of its bundles, and for nothing else.
pub spec fn are_copies_in(components: [Component], packages: [Package], renames: [Rename]) -> Bool {
  has_all = every at, package in packages {
    has_copy(components, at, none)
      and every bundle in package.bundles { has_copy(components, at, bundle) }
  }

  has_all and every component in components {
    packages.get(component.package) is some(package)
      and (is_own_code(component, package, renames) or is_bundled(component, package, renames))
  }
}

spec fn has_copy(components: [Component], package: Int, bundle: Bundle?) -> Bool {
  any component in components { component.package == package and component.bundle == bundle }
}

pub fn Inventory.new(packages: [Package], renames: Renames) -> Inventory {
  claim result.packages == packages and are_copies_in(result.components, packages, renames.listed)

  var components = List<Component>()
  for position, package in packages { components.append(components_of(position, package, renames)) }

  by_name = index_of(components)
  Inventory { packages, components, by_name }
}

fn components_of(position: Size, package: Package, renames: Renames) -> List<Component> {
  claim has_copy(result, position, none)
    and every bundle in package.bundles { has_copy(result, position, bundle) }
  claim every component in result {
    component.package == position
      and (is_own_code(component, package, renames.listed)
        or is_bundled(component, package, renames.listed))
  }

  var own: List<Text> = [package.name]
  if package.project is some(project) { own.push(project) }
  own.append(package.earlier_logs.map(log => log.name))
  var components: List<Component> = [
    Component {
      package: position,
      bundle: none,
      names: renames.family(own),
      upstream: version.upstream_of(package.version),
      has_twin: false,
    },
  ]

  bundled = package.bundles.map(bundle => name_key(bundle.project))
  for bundle in package.bundles {
    names = renames.family([bundle.project])
    has_twin = bundled.count(project => names.has(project)) > 1
    upstream = bundle.version
    components.push(Component { package: position, bundle, names, upstream, has_twin })
  }

  components
}

fn index_of(components: [Component]) -> Map<Text, List<Size>> {
  claim is_index(result, components)

  var by_name = Map<Text, List<Size>>()
  for at, component in components {
    for name in component.names { by_name.get_or_insert(name, []).push(at) }
  }

  by_name
}

pub spec fn is_named(component: Component, range: Range) -> Bool {
  component.names.has(range.project.trim().lower_ascii())
}

// Returns each component that these ranges name, once, whatever its version.
pub fn Inventory.matches(self, ranges: [Range]) -> List<Match> {
  // No copy is missed, and nor is any of its ranges.
  claim every component in @components {
    every range in ranges {
      if is_named(component, range) {
        any found in result { found.component == component and found.ranges.has(range) }
      }
    }
  }

  // Nothing else is found, and no copy gets another project's range.
  claim every found in result {
    @components.has(found.component)
      and found.ranges.size > 0
      and every range in found.ranges { ranges.has(range) and is_named(found.component, range) }
  }

  var found = Map<Size, Match>()
  for done, range in ranges {
    invariant has_only_named(found, @components, ranges)
    invariant has_all_named(found, @components, ranges[..done])

    positions = @by_name.get(name_key(range.project)) else continue
    for visited, position in positions {
      invariant has_only_named(found, @components, ranges)
      invariant has_all_named(found, @components, ranges[..done])
      invariant every at in positions[..visited] {
        found.get(at) is some(entry) and entry.ranges.has(range)
      }

      edit entry =
        found.get_or_insert(position, Match { component: @components[position], ranges: [] })
      entry.ranges.push(range)
    }
  }

  found.values()
}

// Returns the change logs that make up this package's history, newest first.
pub fn Package.logs(self) -> List<LogName> {
  claim result == [LogName { name: @name, version: @version }] + @earlier_logs

  var logs: List<LogName> = [LogName { name: @name, version: @version }]
  logs.extend(@earlier_logs)
  logs
}

// A fix has to give its patch's exact path.
pub fn is_published_exactly(path: Str, published: [Patch]) -> Bool {
  published.any(patch => patch.name == path)
}

// Anywhere else, a path may have more or fewer leading folders than the server's.
pub fn is_published_folders_aside(path: Str, published: [Patch]) -> Bool {
  published.any(patch => may_be_one_patch(path, patch.name))
}
