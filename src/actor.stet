// Whoever is changing a run or a determination, and when.
pub data Actor { id: Int, is_instructor: Bool, now: Moment }
