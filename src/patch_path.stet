// Compares the paths by which a change log, the package server and a decision give a patch.

// Returns a patch's path below the folder that holds all of them.
pub fn patch_name(path: Str) -> Text {
  path.trim_prefix("debian/patches/").trim_prefix("d/patches/").trim_prefix("d/p/")
}

// A fix has to give a patch's exact path. A revert needn't, since to miss its patch closes the
// item.
pub fn may_be_one_patch(a: Str, b: Str) -> Bool { a == b or is_tail_of(a, b) or is_tail_of(b, a) }

fn is_tail_of(tail: Str, path: Str) -> Bool {
  path.strip_suffix(tail) is some(folder) and folder.ends_with("/")
}

// Returns whether it may be one of these patches, leading folders aside.
pub fn is_among(patch: Str, names: [Text]) -> Bool {
  names.any(name => may_be_one_patch(patch, name))
}
