// Lemmas about one step of a history.
part of history

pub proof fn adding_keeps_shortened(past: History, kept: [Column], next: Delivery, column: Column) {
  require past.shortens_to(kept), column.number == past.deliveries.size
  require past.then(next).describes(column)
  claim past.then(next).shortens_to(kept + [column])
}

pub proof fn removing_keeps_shortened(
  past: History,
  before: [Column],
  removed: Column,
  after: [Column],
) {
  require past.shortens_to(before + [removed] + after), not before.is_empty(), not after.is_empty()
  require removed.activity < past.threshold, removed.dropped_before == 0
  claim past.shortens_to(before + after)
}

pub proof fn adding_keeps_followed(past: History, learned: [u8], next: Delivery, track: [u8]) {
  require past.has_followed(learned, next.track)
  require past.then(next).may_lead_to(past.deliveries.size, track)
  claim past.then(next).has_followed(learned, track)
}

pub proof fn kept_columns_follow(past: History, kept: [Column]) {
  require past.is_in_order(), past.shortens_to(kept)
  claim every i in 1..kept.size { kept[i].may_follow(kept[i - 1]) } by {
    joined_columns_follow(past, kept[i - 1], kept[i])
  }
}

proof fn joined_columns_follow(past: History, earlier: Column, later: Column) {
  require past.is_in_order(),
    past.describes(earlier),
    past.describes(later),
    past.may_join(earlier, later)
  claim later.may_follow(earlier)

  // None was dropped in between, so the counter went up by one for each column that was removed.
  prove every n in earlier.number..later.number {
    past.deliveries[n].stamp().counter == earlier.stamp.counter + n - earlier.number
      and past.deliveries[n].stamp().time >= earlier.stamp.time
  }
}
