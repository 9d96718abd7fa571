// Where the levels are in a file's rows.
part of png

proof fn rows_are_apart(size: Int, y: Int) {
  require size >= 0
  claim every row: Int {
    (if row < y { row * size + size <= y * size }) and if row > y { y * size + size <= row * size }
  }
}

// Whether a byte of a row of this size is a level, and not a part of what's around them.
spec fn is_level(at: Int, size: Int) -> Bool {
  before_block < at < size - 4
    and before_block <= at % (block_size + around_block) < before_block + block_size
}
