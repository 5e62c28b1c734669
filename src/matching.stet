// Matches the items of two lists, one to one.

pub type Matching { pub readonly of_left: List<Size?>, pub readonly of_right: List<Size?> }
  // No item has two partners.
  claim every left, partner in @of_left {
    if partner is some(right) { right < @of_right.size and @of_right[right] == left }
  }
  claim every right, partner in @of_right {
    if partner is some(left) { left < @of_left.size and @of_left[left] == right }
  }

pub fn Matching.new(left_size: Size, right_size: Size) -> Matching {
  Matching { of_left: List.filled(left_size, none), of_right: List.filled(right_size, none) }
}

pub fn Matching.pairs(self) -> List<(Size, Size)> {
  var pairs = List<(Size, Size)>()
  for left, partner in @of_left {
    if partner is some(right) { pairs.push((left, right)) }
  }

  pairs
}

// Matches items that are still single and have equal keys, first with first. An item that has no
// key is passed over.
pub fn Matching.join_by(edit self, left_key: fn(Size) -> Text?, right_key: fn(Size) -> Text?) {
  if not @of_left.has(none) or not @of_right.has(none) { return }
  var waiting = Map<Text, Deque<Size>>()
  for right, partner in @of_right {
    if partner is none and right_key(right) is some(key) {
      waiting.get_or_insert(key, Deque()).push_back(right)
    }
  }

  for left in 0..@of_left.size {
    if @of_left[left] is not none { continue }
    key = left_key(left) else continue
    if edit waiting.get(key) is some(queue) and queue.pop_front() is some(right) {
      @join(left, right)
    }
  }
}

fn Matching.join(edit self, left: Size, right: Size) {
  require @of_left[left] is none and @of_right[right] is none

  @of_left[left] = right
  @of_right[right] = left
}
