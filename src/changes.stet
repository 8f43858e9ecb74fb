// Which sentences differ from when a translator last signed off.
import ./sentences { Line }
import ./state { Wordings }

// `was` is none for a new sentence, and `now` for a deleted one. That has the `number` which it
// would have if it were put back.
pub data Change { key id: Text, number: Int, was: Text?, now: Text? }

pub fn wordings(lines: [Line]) -> Wordings {
  var by_id = Map<Text, Text>()
  for line in lines { by_id[line.id] = line.text }
  Wordings { by_id }
}

// Returns the changes in reading order.
pub fn since(signed: Wordings, lines: [Line]) -> List<Change> {
  // Each change is a real one, with its true wordings.
  claim every change in result {
    change.was == signed.by_id.get(change.id) and change.was != change.now and match change.now {
      some(now) =>
        lines.any(line => (line.id, line.text, line.number) == (change.id, now, change.number))
      none => lines.all(line => line.id != change.id)
    }
  }

  // Nobody signs again without being shown a sentence that's new, reworded or deleted.
  claim every line in lines {
    signed.by_id.get(line.id) == line.text or result.any(change => change.id == line.id)
  }

  claim every id, _ in signed.by_id {
    lines.any(line => line.id == id) or result.any(change => change.id == id)
  }

  numbers = Map.of(lines, line => (line.id, line.number))
  var found = List<Change>(), last_kept = 0
  for id, was in signed.by_id {
    match numbers.get(id) {
      some(number) => last_kept = number
      none => found.push(Change { id, number: last_kept + 1, was, now: none })
    }
  }

  for line in lines {
    was = signed.by_id.get(line.id)
    if was != line.text {
      found.push(Change { id: line.id, number: line.number, was, now: line.text })
    }
  }

  found.sorted_by(change => change.number)
}
