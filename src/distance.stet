// How many words have to be added, removed or changed to turn one sentence into another.

// The fewest edits that turn the first `i` words of `from` into the first `j` words of `to`.
pub spec fn fewest_edits(from: [Text], to: [Text], i: Int, j: Int) -> Int {
  decreases max(i, 0) + max(j, 0)

  if i <= 0 { return j }
  if j <= 0 { return i }
  by_removing = fewest_edits(from, to, i - 1, j) + 1
  by_adding = fewest_edits(from, to, i, j - 1) + 1
  by_pairing =
    fewest_edits(from, to, i - 1, j - 1) + (if from.get(i - 1) == to.get(j - 1) { 0 } else { 1 })
  min(by_pairing, min(by_removing, by_adding))
}

pub fn is_within(from: [Text], to: [Text], limit: Int) -> Bool {
  claim result == (fewest_edits(from, to, from.size, to.size) <= limit)

  var row = first_row(to)
  for i in 0..from.size {
    invariant is_row(row, from, to, i)

    // Most sentences have little in common, and leave here after a few words.
    if row.all(edits => edits > limit) {
      proof stays_over(from, to, limit, i, from.size, to.size)
      return false
    }

    row = next_row(row, from, to, i)
  }

  row[to.size] <= limit
}

// What became of a word, with its position in each sentence that has it.
pub type Step = kept(Size, Size) | changed(Size, Size) | removed(Size) | added(Size)

pub fn Step.is_edit(self) -> Bool { self is not :kept(_, _) }

// Returns one of the shortest ways to turn `from` into `to`, in reading order.
pub fn steps(from: [Text], to: [Text]) -> List<Step> {
  claim result.count(step => step.is_edit()) == fewest_edits(from, to, from.size, to.size)

  var rows: List<List<Int>> = [first_row(to)]
  for done in 0..from.size {
    invariant rows.size == done + 1 and every k, row in rows { is_row(row, from, to, k) }

    rows.push(next_row(rows[done], from, to, done))
  }

  var backward = List<Step>(), i = from.size, j = to.size
  while i > 0 or j > 0 {
    invariant i <= from.size and j <= to.size
    invariant backward.count(it => it.is_edit()) + fewest_edits(from, to, i, j)
      == fewest_edits(from, to, from.size, to.size)

    proof neighbors_are_close(from, to, i - 1, j - 1)
    step = last_step(rows, from, to, i, j)
    if step is not :added(_) { i -= 1 }
    if step is not :removed(_) { j -= 1 }
    backward.push(step)
  }

  backward.reversed()
}

fn last_step(rows: [List<Int>], from: [Text], to: [Text], i: Size, j: Size) -> Step {
  if i == 0 { return :added(j - 1) }
  if j == 0 { return :removed(i - 1) }
  if from[i - 1] == to[j - 1] { return :kept(i - 1, j - 1) }
  if rows[i][j] == rows[i][j - 1] + 1 { return :added(j - 1) }
  if rows[i][j] == rows[i - 1][j] + 1 { return :removed(i - 1) }
  :changed(i - 1, j - 1)
}

// Row `i` has the fewest edits from the first `i` words of `from` to each beginning of `to`.
spec fn is_row(row: [Int], from: [Text], to: [Text], i: Int) -> Bool {
  row.size == to.size + 1 and every j in 0..=to.size { row[j] == fewest_edits(from, to, i, j) }
}

fn first_row(to: [Text]) -> List<Int> { List.filled_by(to.size + 1, j => Int(j)) }

fn next_row(above: [Int], from: [Text], to: [Text], i: Size) -> List<Int> {
  require i < from.size and above.size == to.size + 1
  claim if is_row(above, from, to, i) { is_row(result, from, to, i + 1) }

  var row: List<Int> = [i + 1]
  for j, word in to {
    invariant row.size == j + 1
    invariant if is_row(above, from, to, i) {
      every k in 0..=j { row[k] == fewest_edits(from, to, i + 1, k) }
    }

    by_pairing = if word == from[i] { above[j] } else { above[j] + 1 }
    row.push(min(by_pairing, min(above[j + 1], row[j]) + 1))
  }

  row
}

// Once all of row `over` is past the limit, so is everything below it.
proof fn stays_over(from: [Text], to: [Text], limit: Int, over: Int, i: Int, j: Int) {
  require 0 <= over <= i <= from.size and 0 <= j <= to.size
  require every k in 0..=to.size { fewest_edits(from, to, over, k) > limit }
  claim fewest_edits(from, to, i, j) > limit
  decreases i + j

  if i == over { return }
  stays_over(from, to, limit, over, i - 1, j)
  if j == 0 { return }
  stays_over(from, to, limit, over, i, j - 1)
  stays_over(from, to, limit, over, i - 1, j - 1)
}

// One more word in either sentence saves at most one edit, so it's never wrong to keep a like pair.
proof fn neighbors_are_close(from: [Text], to: [Text], i: Int, j: Int) {
  claim if i >= 0 and j >= 0 {
    fewest_edits(from, to, i, j) <= fewest_edits(from, to, i + 1, j) + 1
      and fewest_edits(from, to, i, j) <= fewest_edits(from, to, i, j + 1) + 1
  }

  decreases max(i, 0) + max(j, 0)

  if i > 0 { neighbors_are_close(from, to, i - 1, j) }
  if j > 0 { neighbors_are_close(from, to, i, j - 1) }
}
