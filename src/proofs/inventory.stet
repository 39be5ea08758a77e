// What the inventory's private maps hold.
part of inventory

spec fn has_just(neighbors: Map<Text, List<Text>>, renames: [Rename]) -> Bool {
  has_all = every rename in renames {
    leads_to(neighbors, name_key(rename.from), name_key(rename.to))
      and leads_to(neighbors, name_key(rename.to), name_key(rename.from))
  }

  has_all and every name, others in neighbors {
    every other in others {
      any rename in renames {
        (name_key(rename.from) == name and name_key(rename.to) == other)
          or (name_key(rename.to) == name and name_key(rename.from) == other)
      }
    }
  }
}

spec fn leads_to(neighbors: Map<Text, List<Text>>, from: Text, to: Text) -> Bool {
  neighbors.get(from) is some(others) and others.has(to)
}

spec fn is_index(by_name: Map<Text, List<Size>>, components: [Component]) -> Bool {
  has_all = every at, component in components {
    every name in component.names { by_name.get(name) is some(positions) and positions.has(at) }
  }

  has_all and every name, positions in by_name {
    every at in positions { at < components.size and components[at].names.has(name) }
  }
}

spec fn has_all_named(found: Map<Size, Match>, components: [Component], ranges: [Range]) -> Bool {
  every at, component in components {
    every range in ranges {
      if is_named(component, range) { found.get(at) is some(entry) and entry.ranges.has(range) }
    }
  }
}

spec fn has_only_named(found: Map<Size, Match>, components: [Component], ranges: [Range]) -> Bool {
  every at, entry in found {
    components.get(at) == entry.component
      and entry.ranges.size > 0
      and every range in entry.ranges { ranges.has(range) and is_named(entry.component, range) }
  }
}
