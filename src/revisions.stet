// Tells each version of a household or a profile from the others, so that a patch can be refused if
// its sender hasn't seen the latest.
import error
import json { Json }
import server/http { Request }
import server/saved_state { Tx }

// The id of the last edit, or "" if there has been none. Unlike a count, an id isn't given out
// again after a restore from a backup. A rule in state_rules.stet keeps it up to date.
pub type Revision = Text

// A revision only goes up, so even an edit that has been undone is noticed.
pub fn keeps_up(is_edited: Bool, before: Revision, after: Revision) -> Bool {
  if is_edited { after > before } else { after == before }
}

// Applies a patch to the household or the profile of the row `id`, and gives it a new revision if
// that changes it. Fails with a 412 before it reads the patch, if the sender's copy is out of date.
pub fn apply_patch<T: Json + Owned + Equal + Copy>(
  patch: http.Patch<T>,
  request: Request,
  id: Str,
  edit value: T,
  edit revision: Revision,
  edit tx: Tx,
) {
  claim keeps_up(value != old value, old revision, revision)

  check_if_match(request, id, revision)
  patched = patch.applied_to(value)
  if patched != value { revision = next(revision, edit tx) }
  value = patched
}

fn next(current: Revision, edit tx: Tx) -> Revision {
  claim result > current

  id = tx.new_id()
  if id <= current { panic("later ids sort after earlier ones") }
  id
}

// A row that has never been edited goes by its own id, so no two rows share a tag.
fn version(id: Str, revision: Revision) -> http.Version {
  http.Version { tag: if revision.is_empty() { id } else { revision } }
}

// It doesn't cover the rest of a reply, such as an approval, so it can't be used to answer a 304.
pub fn etag(id: Str, revision: Revision) -> Text { version(id, revision).etag() }

// Fails with a 412 if the request has an If-Match for another version.
fn check_if_match(request: Request, id: Str, revision: Revision) {
  if request.header("if-match") is none { return }
  if request.check_preconditions(version(id, revision)) is not :full {
    fail error.new(412, "This has changed since you read it.", code: "precondition_failed")
  }
}
