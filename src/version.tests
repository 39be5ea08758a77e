fn of(text: Str) -> Version { read(text) else panic("that's a version") }

test "versions are in the order that their projects mean" {
  rising = [
    "0~git1", "0", "0.0.1", "0.9", "1.0~git5", "1.0.dev1", "1.0.0-canary.2", "1.0a1", "1.0-beta",
    "1.0b2", "1.0.0-M1", "1.0pre2", "1.0~rc1", "1.0-rc2", "1.0rc10", "1.0", "1.0.1", "1.0.2",
    "1.0.2a", "1.0.2z", "1.0.2za", "1.2", "1.2p1", "1.2p10", "1.9", "1.10", "2024a", "20240101a",
    "99999999999999999999999",
  ]
  for i, a in rising {
    for j, b in rising { expect of(a).is_before(of(b)) == (i < j) }
  }
}

test "spellings of one version are equal" {
  (a, b) = each(
    ("1.2", "v1.2.0"),
    ("1.02", "1.2"),
    ("2.1.0-stable", "2.1"),
    ("2.0.0-RC1", "2.0~rc1"),
    ("1.0~b", "1.0-beta"),
    ("6.9.11-60", "6.9.11.60"),
  )
  expect of(a).key == of(b).key
}

test "whatever follows a tilde comes before the release, and after the one before it" (
  numbers: (u8, u8),
) {
  earlier = of("{numbers.0}.{numbers.1}")
  for suffix in ["", ".0", "k", "-rc1"] {
    release = "{numbers.0}.{Int(numbers.1) + 1}{suffix}"
    for word in ["", "a", "b", "m", "x", "beta", "pre", "final", "git", "~", "3"] {
      for ending in ["", "1", ".1", "+git"] {
        prerelease = of("{release}~{word}{ending}")
        expect earlier.is_before(prerelease) and prerelease.is_before(of(release))
      }
    }
  }
}

// These are from earliest to latest, and the words in one row mean the same.
const stages: List<Text> = [
  "dev snapshot canary next nightly",
  "alpha a",
  "beta b",
  "pre preview m ea",
  "rc cr c",
]

test "each word for a prerelease has its stage, and only a lone letter needs a number" (
  numbers: (u8, u8),
) {
  release = "{numbers.0}.{numbers.1}"
  for separator in ["", "-", ".", "_", "~"] {
    for at, row in stages {
      for word in row.words() {
        numbered = of("{release}{separator}{word}1")
        expect numbered.is_before(of(release))
        for other_at, other_row in stages {
          other = of("{release}-{other_row.cut(' ').0}1")
          expect numbered.is_before(other) == (at < other_at)
          expect other.is_before(numbered) == (other_at < at)
        }

        is_later = word.size == 1 and separator != "~"
        expect of(release).is_before(of("{release}{separator}{word}")) == is_later
        expect of("{release}{separator}{word}").is_before(of(release)) == not is_later
      }
    }
  }
}

test "text that isn't a version is refused" {
  expect read(each("", "v", "trunk", "1.2 or so", "1.*", "1:2", "3fa9c1d", "1.é")) is none
}

test "dotted numbers compare as numbers" (a: (u8, u16, u8), b: (u8, u16, u8)) {
  expect of("{a.0}.{a.1}.{a.2}").is_before(of("{b.0}.{b.1}.{b.2}")) == (a < b)
}

test "no text makes the readers panic" (text: Text) { _ = read(upstream_of(text)) }

test upstream_of {
  "1.2"                         => "1.2"
  "1:1.2.11+dfsg-2+lts1"        => "1.2.11"
  "1.2.11.dfsg-2"               => "1.2.11"
  "1.2~dfsg1-2"                 => "1.2"
  "2.0~rc1-1"                   => "2.0~rc1"
  "6.9.11-60-1"                 => "6.9.11-60"
  "1.3+really1.2+ds-1"          => "1.2"
  "11.0.2+9+ds-3"               => "11.0.2+9"
  "2.4+20151223.gitfa8646d.1-2" => "2.4"
  "4.1~deb11u1"                 => "4.1"
}

test "a repacked prerelease is still one, and a repacked release is no later than it was" {
  expect of(upstream_of("2.0+dfsg~rc1-1")).is_before(of("2.0"))
  expect not of("1.2").is_before(of(upstream_of(each("1.2dfsg-1", "1.2.repack-1"))))
}

test "however a packager marks a repacked source, the version is upstream's" (numbers: (u8, u8)) {
  release = "{numbers.0}.{numbers.1}"
  word = each("dfsg", "ds", "repack")
  for separator in ["+", "~", ".", "-", ""] {
    for count in ["", "2", ".1", "1+ds"] {
      mark = "{separator}{word}{count}"
      expect upstream_of("1:{release}{mark}-1") == release
      expect upstream_of("{release}{mark}~bpo11+1-1") == release
      for stage in ["~rc1", "~beta.2", "~a1"] {
        expect upstream_of("{release}{stage}{mark}-1") == "{release}{stage}"
        expect upstream_of("{release}{mark}{stage}-1") == "{release}{stage}"
      }
    }
  }
}

test "the versions that README.md gives as limits are read as it says" {
  expect of("2.0").is_before(of(each("20260101", "1234567", "2.0.0-1")))
  expect upstream_of(each("1.2+git2026-1", "1.2-1+really1.1")) == "1.2"
}
