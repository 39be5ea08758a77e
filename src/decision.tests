import ./helpers { date }

const fields: List<(Text, Text)> = [
  ("id", `"CVE-1"`),
  ("release", `"lts"`),
  ("package", `"viewer"`),
  ("version", `"4-1"`),
  ("verdict", `"not affected"`),
  ("by", `"Ann"`),
  ("date", `"2026-07-01"`),
  ("reason", `"It isn't built."`),
]

fn object_of(members: [(Text, Text)]) -> Text {
  "\{{members.map(((name, value)) => "\"{name}\": {value}").join(", ")}\}"
}

// Reads a file whose second decision has these members.
fn read_second(members: [(Text, Text)]) -> Decision {
  read("\{\"decisions\": [{object_of(fields)}, {object_of(members)}]\}")[1]
}

fn without(name: Str) -> List<(Text, Text)> { fields.filter(it => it.0 != name) }

fn expect_refused(members: [(Text, Text)], field: Str) {
  expect read_second(members) fails BadFile { problem }
    and problem.starts_with("decision 2: ")
    and problem.contains(field)
}

test "a decision is read with all of its fields" {
  decided = read_second(
    fields + [
      ("bundle", `{"project": "zlib", "path": "deps/z"}`),
      ("patches", `["debian/patches/a.patch", "b"]`),
      ("until", `"2027-01-08"`),
    ]
  )
  expect decided.verdict is :not_affected and decided.date == date("2026-07-01")
  expect decided.bundle == BundleName { project: "zlib", version: none, path: "deps/z" }
  expect decided.patch_names() == ["a.patch", "b"] and decided.until == date("2027-01-08")
  expect read_second(fields + [(each("bundle", "patches", "until"), "null")]) == read_second(fields)
}

test "a missing or blank field is refused, with its decision's position" {
  name = each(fields).0
  expect_refused(without(name), name)
  expect_refused(without(name) + [(name, each(`""`, `" \t"`, `"\u00a0"`, "null", "1"))], name)
}

test "so is an unknown field, or a wrong value" {
  (name, value) = each(
    ("bundel", `{"project": "zlib"}`),
    ("bundle", `{"project": "zlib", "pth": "deps/z"}`),
    ("bundle", `{"version": "1.2"}`),
    ("bundle", `{"project": "zlib", "version": ""}`),
    ("bundle", `{"project": "zlib", "path": " "}`),
    ("patches", `["a.patch", ""]`),
    ("patches", `"a.patch"`),
    ("verdict", `"not_affected"`),
    ("verdict", `"open"`),
    ("date", `"2026-02-30"`),
    ("date", `"2026-07-01T10:00:00Z"`),
    ("until", `"2027-1-8"`),
    ("until", `""`),
  )
  expect_refused(without(name) + [(name, value)], name)
  expect_refused(fields + [("verdict", `"deferred"`)], "duplicate")
}

test "\"fixed\" needs a patch, and has no end" {
  fixed = without("verdict") + [("verdict", `"fixed"`)]
  whole = fixed + [("patches", `["a.patch"]`)]
  expect read_second(whole).verdict is :fixed
  expect_refused(fixed, "patch")
  expect_refused(fixed + [("patches", each("[]", "null"))], "patch")
  expect_refused(whole + [("until", `"2027-01-08"`)], "until")
}

test "a file has to have a list of decisions, which may be empty" {
  expect read(`{"decisions": []}`).is_empty()
  expect read(
    each("", "[]", `{}`, `{"decisions": null}`, `{"decisions": [`, `{"decisions": [1]}`)
  ) fails BadFile { .. }
}
