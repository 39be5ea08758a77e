const packages = `
  [
    {"name": "zlib1g", "version": "1:1.2+dfsg-3", "project": "ZLib"},
    {"name": "old-ssl", "version": "1.0-1"},
    {"name": "viewer", "version": "4-1", "earlier_logs": [{"name": "peek", "version": "3-9"}],
     "bundles": [
       {"project": "zlib", "version": "1.1", "path": "a"},
       {"project": "zlib", "path": "b"},
       {"project": "mid-ssl", "version": "0.9"}
     ]}
  ]
  `

// The third rename closes a circle.
const renames = `
  [
    {"from": "old-ssl", "to": "mid-ssl"},
    {"from": "mid-ssl", "to": "ssl"},
    {"from": "ssl", "to": "old-ssl"}
  ]
  `

fn found(projects: Str) -> Text {
  inventory =
    Inventory(json.decode<List<Package>>(packages), Renames(json.decode<List<Rename>>(renames)))
  ranges = projects.words().map(project => Range { project, introduced: none, end: :unfixed })
  inventory.matches(ranges)
    .map(it => {
      twin = if it.component.has_twin { " twin" } else { "" }
      name = inventory.packages[it.component.package].name
      "{name} {it.component.upstream else "?"} x{it.ranges.size}{twin}"
    })
    .join(", ")
}

test "a library is found on its own, and in each bundle with that bundle's version" {
  expect found("zlib") == "zlib1g 1.2 x1, viewer 1.1 x1 twin, viewer ? x1 twin"
  expect found("xz") == ""
}

test "renames are followed in both directions, through any number of names" {
  expect found(each("old-ssl", "mid-ssl", "SSL")) == "old-ssl 1.0 x1, viewer 0.9 x1"
  expect found("peek") == "viewer 4 x1"
}

test "a component that's named twice is found once, with both ranges" {
  expect found("ssl old-ssl") == "old-ssl 1.0 x2, viewer 0.9 x2"
}
