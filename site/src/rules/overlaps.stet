// A table whose ranges overlap has subtotals or running totals, and would count people twice.
import ./published { Entry, refusal_at }

// One of them ends where the other starts, or below that.
pub spec fn are_apart(a: Entry, b: Entry) -> Bool {
  (a.to is some(highest) and highest <= b.from) or (b.to is some(highest) and highest <= a.from)
}

pub spec fn can_share_table(a: Entry, b: Entry) -> Bool {
  a.amount.weight() == 0 or b.amount.weight() == 0 or are_apart(a, b)
}

// Fails at the first line that overlaps an earlier one.
pub fn refuse_overlaps(entries: [Entry]) {
  claim succeeds == every later, entry in entries {
    every earlier in 0..later { can_share_table(entries[earlier], entry) }
  }

  // These are kept lowest first, so that a long table needn't be compared pair by pair.
  var taken = List<Entry>()
  for position, entry in entries {
    invariant every j in 0..taken.size {
      every i in 0..j { taken[i].ceiling() <= taken[j].from }
    }

    invariant every earlier in entries[..position] {
      earlier.amount.weight() == 0 or taken.has(earlier)
    }

    invariant every other in taken {
      other.amount.weight() != 0 and entries[..position].has(other)
    }

    if entry.amount.weight() == 0 { continue }
    start = taken.partition_point(other => other.ceiling() <= entry.from)
    end = taken.partition_point(other => other.from < entry.ceiling())
    if start < end and taken[start..end].min_by(other => other.line) is some(earlier) {
      fail refusal_at(
        entry.line,
        "“{entry.name}” overlaps line {earlier.line}, “{earlier.name}”. "
          + "Take out subtotals and running totals.",
      )
    }

    taken.insert(start, entry)
  }
}
