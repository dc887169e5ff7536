// A verdict of "not normal" has its drain watched, until an engineer goes on to accept a later
// reading that was also taken after that verdict.
import ./history { History, keys_of, reading_at, round_of, sample_at }
import ./state { ReadingKey, Review, State }

part specs/watching

// `note` is the newest that any of the watched readings' verdicts has. A blank one doesn't count.
pub data Watch { note: Text? }

// It's none if the drain isn't being watched.
pub fn watch_on(past: History) -> Watch? {
  claim is_watch_on(result, past.db, past.drain_id)

  // Accepting readings that were taken before a verdict of "not normal" never ends its watch.
  claim every key in keys_of(past.db, past.drain_id) {
    if review_at(past.db, key) is some(review)
        and review.verdict is :concern
        and every other in keys_of(past.db, past.drain_id) {
          not sample_at(past.db, other).is_accepted
            or sample_at(past.db, other).taken_at <= review.given_at
        } {
      result is not none
    }
  }

  var is_any_watched = false, newest: Review? = none
  for i, key in past.keys {
    invariant is_any_watched == any done in past.keys[..i] { is_watched(past.db, done) }
    invariant if newest is some(found) {
      any done in past.keys[..i] {
        has_watch_note(past.db, done) and review_at(past.db, done) == found
      }
    }

    invariant every done in past.keys[..i] {
      if has_watch_note(past.db, done) and review_at(past.db, done) is some(it) {
        newest is some(found) and it.given_at <= found.given_at
      }
    }

    if not has_open_watch(past, key) { continue }
    is_any_watched = true
    review = last_review(past.db, key)
    if not review.note.is_blank()
        and not (newest is some(found) and found.given_at > review.given_at) {
      newest = review
    }
  }

  if is_any_watched { Watch { note: newest?.note } } else { none }
}

fn has_open_watch(past: History, key: ReadingKey) -> Bool {
  proved require key.1 == past.drain_id
  claim result == is_watched(past.db, key)

  if reading_at(past.db, key).verdict() != :concern { return false }
  given_at = last_review(past.db, key).given_at
  since = max(round_of(past.db, key).taken_at, given_at)
  for i, sample in past.samples {
    invariant every other in past.keys[..i] { not ends_watch(past.db, other, key) }

    if sample.is_accepted
        and sample.taken_at > since
        and last_review(past.db, past.keys[i]).given_at > given_at {
      prove ends_watch(past.db, past.keys[i], key) and keys_of(past.db, key.1).has(past.keys[i])
      return false
    }
  }

  true
}

fn last_review(db: State, key: ReadingKey) -> Review {
  claim review_at(db, key) == result

  reading_at(db, key).reviews.last() else panic("it has a verdict")
}
