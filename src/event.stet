// One thing that an upload does to one advisory's fix, in one copy of the code.
import ./changelog { Upload }
import ./patch_path { may_be_one_patch }
import ./wording/statements { Action }

// `position` is the upload's, in the history.
pub data Event { effect: Effect, upload: Upload, position: Size }

pub type Effect =
  | adds(Portion, patches: List<Text>)
  | drops_fix
  | reverts_fix(Certainty, Means)
  | unclear  // It names the advisory, and doesn't say which patches fix this copy.
  // These two needn't name the advisory, so their patches may be no part of its fix.
  | drops_patches(List<Text>)
  | reverts_patches(List<Text>)

pub table Portion | action: Action {
  whole           | :fix
  part            | :partial_fix
  rest            | :completion
}

// A revert that's only possible may itself be the fix.
pub type Certainty = certain | possible

// What a revert is done with. A pattern's patches can't be told, but they may still be published.
pub type Means = patches(List<Text>) | pattern | no_patch

// Returns the patches that it adds to the fix.
pub fn Event.added(self) -> [Text] {
  if @effect is :adds(_, patches) { patches } else { [] }
}

// Returns whether it drops or reverts this patch by name. A drop has to give the exact path, but a
// revert may give more or fewer leading folders.
pub fn Event.removes(self, patch: Str) -> Bool {
  match @effect {
    :drops_patches(patches) => patches.has(patch)
    :reverts_patches(patches) => patches.any(it => may_be_one_patch(it, patch))
    else => false
  }
}

// The events of one upload are taken in this order, so that the more doubtful has the last word. A
// drop of the whole fix comes before a drop of patches, which would hide those from it. Events that
// tie have one effect in any order.
pub fn Event.turn(self) -> (Int, [Text]) {
  match @effect {
    :drops_fix => (0, [])
    :drops_patches(_) | :reverts_patches(_) => (1, [])
    :reverts_fix(:certain, :pattern | :no_patch) => (2, [])
    :reverts_fix(:certain, :patches(patches)) => (3, patches)
    :adds(:whole, patches) => (4, patches)
    :adds(:part, patches) => (5, patches)
    :adds(:rest, patches) => (6, patches)
    :unclear => (7, [])
    :reverts_fix(:possible, _) => (8, [])
  }
}

pub spec fn Event.adds(self, patch: Str) -> Bool {
  @effect is :adds(_, patches) and patches.has(patch)
}

pub spec fn Event.reverts_with(self, patch: Str) -> Bool {
  @effect is :reverts_fix(_, :patches(patches)) and patches.has(patch)
}

pub spec fn Event.is_about_patches(self) -> Bool {
  @effect is :drops_patches(_) | :reverts_patches(_)
}
