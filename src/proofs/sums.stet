// Proves that the order of a sum's terms makes no difference to its key.
//
// Terms are sorted before they're combined, so the first half shows that they have just one sorted
// order. The second follows a sum down to that sort, with a lemma for each recursive function.
part of algebra

// What a sort needs of `<`, for three values.
spec fn are_ordered<T: Ordered>(a: T, b: T, c: T) -> Bool {
  (a < b or b < a or identical(a, b)) and not (a < b and b < a) and (not (a < b and b < c) or a < c)
}

proof fn lists_are_ordered<T: Ordered>(a: List<T>, b: List<T>, c: List<T>) {
  require every x in a {
    every y: T {
      every z: T { are_ordered(x, y, z) }
    }
  }

  claim are_ordered(a, b, c)
}

// A term holds factors, and a factor may hold sums of terms, so these three call each other.
proof fn terms_are_ordered(a: Term, b: Term, c: Term) {
  claim are_ordered(a, b, c)

  prove every x in a.factors {
    every y: Factor {
      every z: Factor { are_ordered(x, y, z) }
    }
  } by {
    factors_are_ordered(x, y, z)
  }

  lists_are_ordered(a.factors, b.factors, c.factors)
}

proof fn factors_are_ordered(a: Factor, b: Factor, c: Factor) {
  claim are_ordered(a, b, c)

  sums_are_ordered(a.condition, b.condition, c.condition)
  prove every x in a.choices {
    every y: List<Term> {
      every z: List<Term> { are_ordered(x, y, z) }
    }
  } by {
    sums_are_ordered(x, y, z)
  }
}

proof fn sums_are_ordered(a: List<Term>, b: List<Term>, c: List<Term>) {
  claim are_ordered(a, b, c)

  prove every x in a {
    every y: Term {
      every z: Term { are_ordered(x, y, z) }
    }
  } by {
    terms_are_ordered(x, y, z)
  }
}

proof fn sorts_properly(sum: List<Term>) {
  spec sorted = sum.sorted()
  claim is_permutation(sorted, sum) and sorted.sorted((x, y) => x < y)
  claim every i in 1..sorted.size {
    sorted[i - 1] < sorted[i] or identical(sorted[i - 1], sorted[i])
  }

  prove every x in sum {
    every y in sum {
      every z in sum { are_ordered(x, y, z) }
    }
  } by {
    terms_are_ordered(x, y, z)
  }

  prove is_strict_weak_order(sum, (x, y) => x < y)
}

proof fn one_order(a: List<Term>, b: List<Term>) {
  require is_permutation(a, b)
  claim a.sorted() == b.sorted()

  sorts_properly(a)
  sorts_properly(b)

  // No two different terms tie, so there's only one way to sort them.
  permutation_sorted(a.sorted(), b.sorted(), (x, y) => x < y)
}

proof fn counts_add_up(sums: [List<Term>], term: Term) {
  claim sums.flat_map(sum => sum).count_of(term) == sums.sum(sum => sum.count_of(term))
}

proof fn join_alike(a: [List<Term>], b: [List<Term>]) {
  require is_permutation(a, b)
  claim is_permutation(a.flat_map(sum => sum), b.flat_map(sum => sum))

  spec left = a.flat_map(sum => sum)
  spec right = b.flat_map(sum => sum)
  prove every term in left + right { left.count_of(term) == right.count_of(term) } by {
    counts_add_up(a, term)

    // Each side counts a term once for each time that it's in one of the same sums.
    counts_add_up(b, term)

    // The order of those sums doesn't change that total.
    permutation_sum(a, b, sum => sum.count_of(term))
  }
}

proof fn total_alike(a: List<List<Term>>, b: List<List<Term>>) {
  require is_permutation(a, b), total(a) returns _, total(b) returns _
  claim total(a) == total(b)

  join_alike(a, b)
  one_order(joined(a), joined(b))
}

// Whether `b` is `a` with the items at i and j exchanged.
spec fn is_exchange<T: Exact>(a: [T], b: [T], i: Int, j: Int) -> Bool {
  0 <= i < a.size and 0 <= j < a.size and b.size == a.size and every at in 0..a.size {
    identical(b[at], a[if at == i { j } else if at == j { i } else { at }])
  }
}

proof fn exchange_is_permutation<T: Exact>(a: [T], b: [T], i: Int, j: Int) {
  require is_exchange(a, b, i, j)
  claim is_permutation(a, b)

  prove identical(b, a.with_item_at(i, a[j]).with_item_at(j, a[i]))
}

proof fn each_is_its_own(a: List<Expr>) {
  require terms_of_each(a) returns _
  claim terms_of_each(a).size == a.size
  claim every at in 0..a.size {
    terms(a[at]) returns _ and terms_of_each(a)[at] == terms(a[at])
  }
}

proof fn add_up_alike(a: List<Expr>, b: List<Expr>, i: Int, j: Int) {
  require is_exchange(a, b, i, j)
  require add_up(a) returns _, add_up(b) returns _
  claim add_up(a) == add_up(b)

  // Each part has its own terms, so exchanging two parts exchanges just those.
  each_is_its_own(a)
  each_is_its_own(b)
  exchange_is_permutation(terms_of_each(a), terms_of_each(b), i, j)
  total_alike(terms_of_each(a), terms_of_each(b))
}

proof fn simplify_adds_up(a: List<Expr>) {
  require simplify(:sum(a)) returns _
  claim add_up([:sum(a)]) returns _ and into_choice(add_up([:sum(a)])) returns _
  claim simplify(:sum(a)) == write_terms(into_choice(add_up([:sum(a)])))
}

proof fn simplify_alike(a: List<Expr>, b: List<Expr>, i: Int, j: Int) {
  require is_exchange(a, b, i, j)
  require simplify(:sum(a)) returns _, simplify(:sum(b)) returns _
  claim simplify(:sum(a)) == simplify(:sum(b))

  simplify_adds_up(a)
  simplify_adds_up(b)
  each_is_its_own([:sum(a)])
  each_is_its_own([:sum(b)])
  add_up_alike(a, b, i, j)
}

// A sum agrees with itself when any two of its terms are exchanged, and so in any order.
pub proof fn order_is_ignored(a: List<Expr>, b: List<Expr>, i: Int, j: Int) {
  require is_exchange(a, b, i, j)

  // These only say that working out the two keys doesn't panic.
  require every part in a { standardize(part) returns _ }
  require standardize(:sum(a)) returns _, simplify(standardize(:sum(a))) returns _
  require standardize(:sum(b)) returns _, simplify(standardize(:sum(b))) returns _
  claim key(:sum(a)) == key(:sum(b))

  if standardize(:sum(a)) is :sum(left) and standardize(:sum(b)) is :sum(right) {
    simplify_alike(left, right, i, j)
  }
}
