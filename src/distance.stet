// How many words have to be added, removed or changed to turn one sentence into another.

// The fewest edits that turn the first `i` words of `from` into the first `j` words of `to`.
pub spec fn fewest_edits(from: [Text], to: [Text], i: Int, j: Int) -> Int {
  decreases max(i, 0) + max(j, 0)

  if i <= 0 { return j }
  if j <= 0 { return i }
  by_removing = fewest_edits(from, to, i - 1, j) + 1
  by_adding = fewest_edits(from, to, i, j - 1) + 1
  by_pairing =
    fewest_edits(from, to, i - 1, j - 1) + (if from.get(i - 1) == to.get(j - 1) { 0 } else { 1 })
  min(by_pairing, min(by_removing, by_adding))
}

// The work grows with the limit and the sentences' length, and not with the square of their length.
pub fn is_within(from: [Text], to: [Text], limit: Int) -> Bool {
  claim result == (fewest_edits(from, to, from.size, to.size) <= limit)

  proof needs_the_difference(from, to, from.size, to.size)
  if from.size - to.size > limit or to.size - from.size > limit { return false }

  proof starts_right(from, to)
  var reach = Reach {}
  while not reach.covers(from.size, to.size) {
    invariant reach.is_right(from, to) and reach.edits <= limit

    if reach.edits == limit { return false }
    reach = reach.with_one_more(from, to)
  }

  true
}

// What became of a word, with its position in each sentence that has it.
pub type Step = kept(Size, Size) | changed(Size, Size) | removed(Size) | added(Size)

pub fn Step.is_edit(self) -> Bool { self is not :kept(_, _) }

// Returns one of the shortest ways to turn `from` into `to`, in reading order. Of those, it keeps
// the fewest pairs that `mismatch`, as two like words with different numbers do.
pub fn steps(from: [Text], to: [Text], mismatch: fn(Size, Size) -> Bool) -> List<Step> {
  claim result.count(step => step.is_edit()) == fewest_edits(from, to, from.size, to.size)

  proof starts_right(from, to)
  proof needs_the_difference(from, to, from.size, to.size)
  var too_short = List<Reach>(), reach = Reach {}
  while not reach.covers(from.size, to.size) {
    invariant reach.is_right(from, to) and reach.edits == too_short.size - 1
    invariant every k, it in too_short { it.is_right(from, to) and it.edits == k - 1 }
    invariant reach.edits <= fewest_edits(from, to, from.size, to.size)

    further = reach.with_one_more(from, to)
    too_short.push(replace(edit reach, further))
  }

  fewest = Mismatches(too_short, reach, from, to, mismatch)
  var backward = List<Step>(), i = from.size, j = to.size, edits = reach.edits
  while i > 0 or j > 0 {
    invariant i <= from.size and j <= to.size
    invariant edits == fewest_edits(from, to, i, j) and edits <= reach.edits
    invariant backward.count(it => it.is_edit()) + edits == reach.edits

    proof needs_the_difference(from, to, i, j)
    proof neighbors_are_close(from, to, i - 1, j - 1)
    step = fewest.best_way(too_short[edits], from, to, i, j, mismatch).last
    if step is not :added(_) { i -= 1 }
    if step is not :removed(_) { j -= 1 }
    if step.is_edit() { edits -= 1 }
    backward.push(step)
  }

  backward.reversed()
}

// ## Choosing among the shortest ways

// For the first `i` words of `from` and the first `j` of `to`, the fewest mismatches on a shortest
// way. It only has those that are within `edits` of each other.
data Mismatches { edits: Int, counts: List<Int> }

data Way { last: Step, mismatches: Int }

fn Mismatches.new(
  too_short: [Reach],
  reach: Reach,
  from: [Text],
  to: [Text],
  mismatch: fn(Size, Size) -> Bool,
) -> Mismatches {
  edits = reach.edits
  var fewest = Mismatches { edits, counts: List.filled((from.size + 1) * (2 * edits + 1), 0) }
  for i in 1..=from.size {
    for j in max(1, i - edits)..=min(to.size, i + edits) {
      // A way through here has to even out the sentences' lengths, both before and after.
      if (j - i).abs() + ((to.size - j) - (from.size - i)).abs() > edits { continue }
      if not reach.covers(i, j) { continue }
      short = too_short.last_where(it => not it.covers(i, j)) else panic("the first covers nothing")
      way = fewest.best_way(short, from, to, i, j, mismatch)
      fewest.counts[fewest.index(i, j)] = way.mismatches
    }
  }

  fewest
}

fn Mismatches.index(self, i: Size, j: Size) -> Int { i * (2 * @edits + 1) + (j - i) + @edits }
fn Mismatches.at(self, i: Size, j: Size) -> Int { @counts[@index(i, j)] }

// `short` has one edit too few to cover `i` and `j`.
fn Mismatches.best_way(
  self,
  short: Reach,
  from: [Text],
  to: [Text],
  i: Size,
  j: Size,
  mismatch: fn(Size, Size) -> Bool,
) -> Way {
  if i == 0 { return Way { last: :added(j - 1), mismatches: 0 } }
  if j == 0 { return Way { last: :removed(i - 1), mismatches: 0 } }

  var best: Way? = none
  if from[i - 1] == to[j - 1] {
    mismatches = @at(i - 1, j - 1) + (if mismatch(i - 1, j - 1) { 1 } else { 0 })
    best = Way { last: :kept(i - 1, j - 1), mismatches }
  }

  if short.covers(i, j - 1) { offer(edit best, :added(j - 1), @at(i, j - 1)) }
  if short.covers(i - 1, j) { offer(edit best, :removed(i - 1), @at(i - 1, j)) }
  if short.covers(i - 1, j - 1) { offer(edit best, :changed(i - 1, j - 1), @at(i - 1, j - 1)) }
  best else panic("one of those ends a shortest way")
}

// A tie goes to the way that was offered first.
fn offer(edit best: Way?, last: Step, mismatches: Int) {
  if best is some(way) and way.mismatches <= mismatches { return }
  best = Way { last, mismatches }
}

// ## How far a number of edits can get (Ukkonen's method)

// A shift is how many more words of `to` than of `from` have been passed. For each shift from
// `-edits` to `edits`, `furthest` has the most words of `from` that can be passed. It starts one
// short of no edits, and covers nothing.
data Reach { edits: Int = -1, furthest: List<Int> = [] }

fn Reach.at(self, shift: Int) -> Int {
  if -@edits <= shift <= @edits { @furthest[shift + @edits] } else { -1 }
}

// Whether its edits can turn the first `i` words of `from` into the first `j` words of `to`.
fn Reach.covers(self, i: Int, j: Int) -> Bool { i <= @at(j - i) }

spec fn Reach.is_right(self, from: [Text], to: [Text]) -> Bool {
  @edits >= -1 and @furthest.size == max(0, 2 * @edits + 1) and every i in 0..=from.size {
    every j in 0..=to.size { @covers(i, j) == (fewest_edits(from, to, i, j) <= @edits) }
  }
}

fn Reach.with_one_more(self, from: [Text], to: [Text]) -> Reach {
  proved require @is_right(from, to)
  claim result.is_right(from, to) and result.edits == @edits + 1

  edits = @edits + 1
  var furthest = List<Int>()
  furthest.reserve(2 * edits + 1)
  for shift in -edits..=edits {
    invariant furthest.size == shift + edits
    invariant every k, it in furthest { is_furthest(it, from, to, edits, k - edits) }

    furthest.push(@further(from, to, shift))
  }

  Reach { edits, furthest }
}

spec fn is_furthest(furthest: Int, from: [Text], to: [Text], edits: Int, shift: Int) -> Bool {
  every i in 0..=from.size {
    if 0 <= i + shift <= to.size {
      (i <= furthest) == (fewest_edits(from, to, i, i + shift) <= edits)
    }
  }
}

// Spends one more edit in whichever way gets furthest, and then passes the words that are alike.
fn Reach.further(self, from: [Text], to: [Text], shift: Int) -> Int {
  proved require @is_right(from, to) and -@edits - 1 <= shift <= @edits + 1
  claim is_furthest(result, from, to, @edits + 1, shift)

  (by_changing, by_removing, by_adding) = (@at(shift) + 1, @at(shift + 1) + 1, @at(shift - 1))
  var i = max(max(0, -shift), max(by_changing, max(by_removing, by_adding)))
  while i < from.size and i + shift < to.size and from[i] == to[i + shift] { i += 1 }
  i
}

proof fn starts_right(from: [Text], to: [Text]) {
  claim Reach {}.is_right(from, to)

  prove every i in 0..=from.size {
    every j in 0..=to.size { fewest_edits(from, to, i, j) >= 0 }
  } by {
    needs_the_difference(from, to, i, j)
  }
}

// It takes at least an edit for each word by which one is longer.
pub proof fn needs_the_difference(from: [Text], to: [Text], i: Int, j: Int) {
  require i >= 0 and j >= 0
  claim fewest_edits(from, to, i, j) >= max(i - j, j - i)
  decreases i + j

  if i == 0 or j == 0 { return }
  needs_the_difference(from, to, i - 1, j)
  needs_the_difference(from, to, i, j - 1)
  needs_the_difference(from, to, i - 1, j - 1)
}

// One more word in either sentence saves at most one edit, so it's never wrong to keep a like pair.
proof fn neighbors_are_close(from: [Text], to: [Text], i: Int, j: Int) {
  claim if i >= 0 and j >= 0 {
    fewest_edits(from, to, i, j) <= fewest_edits(from, to, i + 1, j) + 1
      and fewest_edits(from, to, i, j) <= fewest_edits(from, to, i, j + 1) + 1
  }

  decreases max(i, 0) + max(j, 0)

  if i > 0 { neighbors_are_close(from, to, i - 1, j) }
  if j > 0 { neighbors_are_close(from, to, i, j - 1) }
}
