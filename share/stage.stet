// How far an investor has come. Until they're admitted, a manager may move them between any two of
// these.
pub table Stage | label: Str {
  in_talks      | "In talks"
  due_diligence | "Due diligence"
  documents_out | "Documents out"
  signed        | "Signed"
  withdrawn     | "Withdrawn"
}

// Whether they may yet sign.
pub fn Stage.is_open(self) -> Bool { self is not :signed | :withdrawn }
