// Where in the memory the two copies of a cell of the table are, so that a test can damage them.
pub fn copies_at(within: Layout, position: Size) -> (Size, Size) {
  first = within.shape().data_at() + position
  (first, first + within.second_table_at)
}
