// Decides which of the final file's products is run next, and when one is given up. A product is
// known by its section's position.

pub type TryLimit = Int where it >= 1

pub type Tries {
  limit: TryLimit,
  first: Deque<Size> = Deque(),
  further: Deque<Size> = Deque(),
  failure_counts: Map<Size, Int> = Map(),
}

pub fn Tries.new(limit: TryLimit) -> Tries { Tries { limit } }

pub fn Tries.is_empty(self) -> Bool { @first.is_empty() and @further.is_empty() }

// Has the product wait for its first try.
pub fn Tries.add(edit self, product: Size) { @first.push_back(product) }

pub fn Tries.next(edit self) -> Size? {
  // A further try waits behind the products that haven't had their first.
  claim result
    == if (old @first).is_empty() { (old @further).first() } else { (old @first).first() }

  @first.pop_front() else @further.pop_front()
}

// Counts a failed try, and has the product wait for another. Returns false if it has had them all.
pub fn Tries.retry(edit self, product: Size) -> Bool {
  claim @failure_counts[product] == ((old @failure_counts).get(product) else 0) + 1
  claim result == (@failure_counts[product] < @limit)
  claim if result { @further.last() == product } else { @further == old @further }

  @failure_counts.get_or_insert(product, 0) += 1
  if @failure_counts[product] >= @limit { return false }
  @further.push_back(product)
  true
}
