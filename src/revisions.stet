// Tells each version of a household or a profile from the others.

// The id of the last edit, or "" if there has been none. Unlike a count, an id isn't given out again
// after a restore from a backup. A rule in state.stet keeps it up to date.
pub type Revision = Text

// A revision only goes up, so even an edit that has been undone is noticed.
pub fn keeps_up(is_edited: Bool, before: Revision, after: Revision) -> Bool {
  if is_edited { after > before } else { after == before }
}
