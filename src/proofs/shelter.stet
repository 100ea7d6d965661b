// Shows that a move harms nobody.
part of shelter

proof fn rows_after_move(start: Shelter, mover_id: Str, to: Str, id: Str) {
  require start.has_unique_ids()
  claim start.with_moved(mover_id, to).has_unique_ids()
  claim if id == mover_id and start.animal(id) is some(mover) {
    identical(start.with_moved(mover_id, to).animal(id), some(Animal { ..mover, home_id: to }))
  } else {
    identical(start.with_moved(mover_id, to).animal(id), start.animal(id))
  }
}

proof fn mover_is_suited(start: Shelter, mover_id: Str, to: Str, now: Moment) {
  require start.has_unique_ids(), start.may_move(mover_id, to, now)
  claim start.with_moved(mover_id, to).suits(mover_id, now)

  rows_after_move(start, mover_id, to, mover_id)
}

proof fn other_is_unharmed(start: Shelter, mover_id: Str, to: Str, id: Str, now: Moment) {
  require start.has_unique_ids(), start.may_move(mover_id, to, now), id != mover_id
  claim start.with_moved(mover_id, to).has_spared(id, start, now)

  rows_after_move(start, mover_id, to, id)
}
