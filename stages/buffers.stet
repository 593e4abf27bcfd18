// Fills the caller's buffers, which are too large for one core to get through quickly.

pub fn fill<T: Plain>(value: T, edit items: [T]) {
  claim identical(items, List.filled(items.size, value)[..])

  items.parallel_chunks(65_536, (_, edit chunk) => chunk.fill(value))
}
