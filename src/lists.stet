// Records refer to each other by their positions in lists.

pub fn positions_where<T>(items: [T], is_wanted: fn(T) -> Bool) -> List<Size> {
  claim every at in result { at < items.size }
  claim every at, item in items { result.has(at) == is_wanted(item) }
  claim result.is_empty() == not items.any(is_wanted)

  var positions = List<Size>()
  for at, item in items {
    if is_wanted(item) { positions.push(at) }
  }

  positions
}
