// One bar of the score.

// A cut bar stays in the score, so that it can be restored and its label is never used again.
pub data Bar { is_cut: Bool = false }
