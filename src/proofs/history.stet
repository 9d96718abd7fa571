// Lemmas about one step of a history.
part of history

pub proof fn adding_keeps_shortened(past: History, kept: [Column], next: Delivery, column: Column) {
  require past.shortens_to(kept), column.number == past.deliveries.size
  require past.then(next).describes(column)
  claim past.then(next).shortens_to(kept + [column])
}

pub proof fn removing_keeps_shortened(
  past: History,
  before: [Column],
  removed: Column,
  after: [Column],
) {
  require past.shortens_to(before + [removed] + after), not before.is_empty(), not after.is_empty()
  require removed.activity < past.threshold, removed.dropped_before == 0
  claim past.shortens_to(before + after)

  all = before + [removed] + after
  prove all[before.size] == removed and past.describes(removed)
  prove past.may_join(before[before.size - 1], removed) and past.may_join(removed, after[0])
}

pub proof fn adding_keeps_followed(past: History, learned: [u8], next: Delivery, track: [u8]) {
  require past.has_followed(learned, next.track)
  require past.then(next).may_lead_to(past.deliveries.size, track)
  claim past.then(next).has_followed(learned, track)
}
