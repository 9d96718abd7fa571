// Decides which columns to remove, as they arrive. An *empty stretch* is a run of columns below the
// activity threshold, with no drop inside it. Its middle is removed, and a margin stays at each
// end.
import ./layout { Column }

// With no margin, the columns on either side of a gap could go.
pub type Margin = Int where it >= 1

pub type Shortener {
  pub readonly threshold: Size,
  margin: Margin,
  owed: Int,  // how many more columns the start of this stretch keeps
  kept: List<Column> = [],
  waiting: Deque<Column> = Deque(),  // the latest columns, which are kept if the stretch ends soon
}
  claim @owed <= 0 or @waiting.is_empty()
  claim every column in @waiting.stand_in() { is_removable(column, @threshold) }

// The column after a drop stays, because the gap is drawn beside it.
spec fn is_removable(column: Column, threshold: Int) -> Bool {
  column.activity < threshold and column.dropped_before == 0
}

// All that has been added and not removed, in order.
pub spec fn Shortener.held(self) -> [Column] { @decided() + @undecided() }
pub spec fn Shortener.decided(self) -> [Column] { @kept }
pub spec fn Shortener.undecided(self) -> [Column] { @waiting.stand_in() }

// The first column that it holds, or else the next one that it's given, is sure to be kept.
pub spec fn Shortener.keeps_first(self) -> Bool { @owed > 0 or not @kept.is_empty() }

pub fn Shortener.new(threshold: Size, margin: Margin) -> Shortener {
  claim result.held().is_empty() and result.threshold == threshold and result.keeps_first()

  Shortener { threshold, margin, owed: margin }
}

// Returns the column that was removed to make way for this one, if any.
pub fn Shortener.add(edit self, take column: Column) -> Column? {
  claim @threshold == old @threshold

  // Nothing is lost, changed or reordered, apart from the result, which is below the threshold.
  claim if result is some(removed) {
    is_removable(removed, @threshold)
      and @decided() + [removed] + @undecided() == (old self).held() + [old column]
  } else {
    @held() == (old self).held() + [old column]
  }

  // A stretch keeps its ends.
  claim if (old self).keeps_first() { not @decided().is_empty() }
  claim if result is not none { not @undecided().is_empty() }

  is_active = column.activity >= @threshold
  if is_active or column.dropped_before > 0 {
    @end_stretch()
    @owed = if is_active { @margin } else { @margin - 1 }
    @kept.push(column)
    return none
  }

  if @owed > 0 {
    @owed -= 1
    @kept.push(column)
    return none
  }

  @waiting.push_back(column)
  if @waiting.size > @margin { @waiting.pop_front() } else { none }
}

// Keeps all that's waiting, as the margin at the end of a stretch. `add` calls this when activity
// or a drop ends one. It can't see the capture's end, so the caller has to end the last stretch.
pub fn Shortener.end_stretch(edit self) {
  claim @decided() == (old self).held() and @undecided().is_empty()
  claim @threshold == old @threshold and @owed == old @owed

  while @waiting.pop_front() is some(column) { @kept.push(column) }
}

// The earliest column that may yet be handed over.
pub fn Shortener.first_held(self) -> read Column? { @kept.first() else @waiting.first() }

// Hands over the columns that are sure to be kept by now.
pub fn Shortener.take_kept(edit self) -> List<Column> {
  claim result == (old self).decided() and identical(self, Shortener { ..old self, kept: [] })

  replace(edit @kept, [])
}
