// The rule for watching, as NOTES.md has it.
part of watching

// There's a watch just if a reading is watched, and it has the newest note that any of those has.
pub spec fn is_watch_on(found: Watch?, db: State, drain_id: Str) -> Bool {
  keys = keys_of(db, drain_id)
  watch = found else return every key in keys { not is_watched(db, key) }
  note = watch.note
    else return (any key in keys { is_watched(db, key) })
      and every key in keys { not has_watch_note(db, key) }

  any key in keys {
    has_watch_note(db, key)
      and review_at(db, key) is some(newest)
      and newest.note == note
      and every other in keys {
        if has_watch_note(db, other) and review_at(db, other) is some(it) {
          it.given_at <= newest.given_at
        }
      }
  }
}

spec fn has_watch_note(db: State, key: ReadingKey) -> Bool {
  is_watched(db, key) and review_at(db, key)?.note.is_blank() == false
}

spec fn is_watched(db: State, key: ReadingKey) -> Bool {
  review_at(db, key)?.verdict == :concern
    and every other in keys_of(db, key.1) { not ends_watch(db, other, key) }
}

spec fn ends_watch(db: State, other: ReadingKey, watched: ReadingKey) -> Bool {
  (some(acceptance), some(concern)) =
    (review_at(db, other), review_at(db, watched)) else return false
  sample_at(db, other).is_accepted
    and acceptance.given_at > concern.given_at
    and sample_at(db, other).taken_at > sample_at(db, watched).taken_at
    and sample_at(db, other).taken_at > concern.given_at
}

spec fn review_at(db: State, key: ReadingKey) -> Review? { db.readings.row(key)?.reviews.last() }
