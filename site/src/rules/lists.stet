// Help with lists, which has nothing to do with lunch.

// The positions in a list of this size, from 0 up, to filter, map or sort.
pub fn positions(size: Size) -> List<Int> {
  claim result == range_list(0, size)

  List.filled_by(size, i => i)
}
