// Why cutting or adding a leaf parts no other pair. Each proof counts the leaves before a place.
part of quire

// The two quires differ only in that the place `cut` no longer holds a leaf.
spec fn is_cut(was: Quire, now: Quire, cut: Int) -> Bool {
  now.first_leaf == was.first_leaf
    and now.sheets.size == was.sheets.size
    and 0 <= cut < was.place_count()
    and was.holds_leaf(cut)
    and every place in 0..was.place_count() {
      now.holds_leaf(place) == (was.holds_leaf(place) and place != cut)
    }
}

proof fn count_after_cut(was: Quire, now: Quire, cut: Int, place: Int) {
  require is_cut(was, now, cut) and 0 <= place <= was.place_count()
  claim now.leaves_before(place) == was.leaves_before(place) - Int(place > cut)

  if place > 0 {
    count_after_cut(was, now, cut, place - 1)
    prove now.holds_leaf(place - 1) == (was.holds_leaf(place - 1) and place - 1 != cut)
  }
}

proof fn count_one_more(quire: Quire, place: Int) {
  require 0 < place <= quire.place_count()
  claim quire.leaves_before(place)
    == quire.leaves_before(place - 1) + Int(quire.holds_leaf(place - 1))
}

proof fn leaf_after_cut(was: Quire, now: Quire, leaf: Int, place: Int) {
  require was.has_leaf(leaf) and is_cut(was, now, was.place_of(leaf))
  require 0 <= place < was.place_count()
  claim now.leaf_at(place) == match was.leaf_at(place) {
    some(other) if other != leaf => some(after_cut(leaf, other))
    else => none
  }

  count_after_cut(was, now, was.place_of(leaf), place)
}

proof fn pairs_after_cut(was: Quire, now: Quire, leaf: Int) {
  require was.has_leaf(leaf) and is_cut(was, now, was.place_of(leaf))
  claim now.leaf_count() == was.leaf_count() - 1 and parts_only(was, now, leaf)

  count_after_cut(was, now, was.place_of(leaf), was.place_count())
  prove every other in was.first_leaf..=was.last_leaf() {
    other == leaf
      or now.partner(after_cut(leaf, other)) == match was.partner(other) {
        some(partner) if partner != leaf => some(after_cut(leaf, partner))
        else => none
      }
  } by {
    leaf_after_cut(was, now, leaf, was.place_of(other))
  }
}

// Where a place is, once a new sheet has been put in at this depth.
spec fn moved(was: Quire, depth: Int, place: Int) -> Int {
  place + Int(place >= depth) + Int(place >= was.place_count() - depth)
}

// The two quires differ only in a new sheet at this depth, whose one leaf is at the place `added`.
spec fn is_added(was: Quire, now: Quire, depth: Int, added: Int) -> Bool {
  now.first_leaf == was.first_leaf
    and now.sheets.size == was.sheets.size + 1
    and 0 <= depth <= was.sheets.size
    and (added == depth or added == now.across(depth))
    and now.holds_leaf(added)
    and not now.holds_leaf(now.across(added))
    and every place in 0..was.place_count() {
      now.holds_leaf(moved(was, depth, place)) == was.holds_leaf(place)
    }
}

proof fn count_after_addition(was: Quire, now: Quire, depth: Int, added: Int, place: Int) {
  require is_added(was, now, depth, added) and 0 <= place <= was.place_count()

  spec there = moved(was, depth, place)
  claim now.leaves_before(there) == was.leaves_before(place) + Int(there > added)

  if place > 0 {
    count_after_addition(was, now, depth, added, place - 1)
    count_one_more(was, place)
  }
}

proof fn leaf_after_addition(was: Quire, now: Quire, leaf: Int, depth: Int, place: Int) {
  require was.has_leaf(leaf) and 0 <= place < was.place_count()

  spec added = moved(was, depth, was.place_of(leaf)) + 1

  require is_added(was, now, depth, added)

  claim now.leaf_at(moved(was, depth, place))
    == was.leaf_at(place).map(other => after_addition(leaf, other))

  count_after_addition(was, now, depth, added, place)
}

proof fn pairs_after_addition(was: Quire, now: Quire, leaf: Int, depth: Int) {
  require was.has_leaf(leaf)

  spec added = moved(was, depth, was.place_of(leaf)) + 1

  require is_added(was, now, depth, added)

  claim now.leaf_count() == was.leaf_count() + 1 and now.place_of(leaf + 1) == added
  claim parts_none(was, now, leaf)

  count_after_addition(was, now, depth, added, was.place_count())
  numbered_without_gaps(now, added)
  prove every other in was.first_leaf..=was.last_leaf() {
    now.partner(after_addition(leaf, other))
      == was.partner(other).map(partner => after_addition(leaf, partner))
  } by {
    leaf_after_addition(was, now, leaf, depth, was.place_of(other))
    leaf_after_addition(was, now, leaf, depth, was.across(was.place_of(other)))
  }
}
