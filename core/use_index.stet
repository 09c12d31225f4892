// Which uses drew on each subscription, so that cancelling one needn't search the whole ledger.

import time { Date }
import ./coverage { Portion }
import ./entries { Entry, outlasting }

// Each subscription's id leads to positions among the ledger's entries.
internal type UseIndex { positions: Map<Text, List<Size>> }

internal fn UseIndex.new() -> UseIndex {
  claim result.is_for([])

  UseIndex { positions: Map() }
}

// Adds a new entry's position to those of each subscription that it draws on, once for each.
internal fn UseIndex.add(edit self, portions: [Portion], position: Size) {
  proved require every id: Text {
    every earlier in @positions_of(id) { earlier < position }
  }

  claim every id: Text {
    before = (old self).positions_of(id)
    @positions_of(id)
      == if portions.any(portion => portion.draws_on(id)) { before + [position] } else { before }
  }

  for at, portion in portions {
    invariant every id: Text {
      before = (old self).positions_of(id)
      @positions_of(id)
        == if portions[..at].any(seen => seen.draws_on(id)) { before + [position] } else { before }
    }

    for done, draw in portion.draws {
      invariant every id: Text {
        before = (old self).positions_of(id)
        is_seen = portions[..at].any(seen => seen.draws_on(id))
          or portion.draws[..done].any(seen => seen.lot.subscription == id)
        @positions_of(id) == if is_seen { before + [position] } else { before }
      }

      id = draw.lot.subscription else continue
      edit noted = @positions.get_or_insert(id, [])
      if noted.last() != position { noted.push(position) }
    }
  }
}

// Returns the ids of the unreversed uses that drew on a subscription after a day.
internal fn UseIndex.uses_after(self, entries: Map<Text, Entry>, id: Str, day: Date) -> List<Text> {
  proved require @is_for(entries.values())
  claim result == outlasting(entries.values(), id, day)

  var uses = List<Text>()
  positions = @positions.get(id) else return uses
  spec all = entries.values()
  spec var seen = 0
  for at, position in positions {
    invariant seen == if at == 0 { 0 } else { positions[at - 1] + 1 }
    invariant 0 <= seen <= all.size
    invariant uses == outlasting(all[..seen], id, day)

    proof skip_others(all, seen, position, id, day)
    prove identical(all[..position + 1], all[..position] + [all[position]])
    spec seen = position + 1
    entry = entries.value_at(position)
    if not entry.is_reversed and entry.use.date > day { uses.push(entry.use.id) }
  }

  proof skip_others(all, seen, all.size, id, day)
  uses
}

// Whether this is the index of just these entries.
internal spec fn UseIndex.is_for(self, entries: [Entry]) -> Bool {
  every id: Text { are_positions(@positions_of(id), entries, id) }
}

internal spec fn UseIndex.positions_of(self, id: Text) -> [Size] { @positions.get(id) else [] }

// Whether these are just the positions of the entries that drew on a subscription, in order.
spec fn are_positions(positions: [Size], entries: [Entry], id: Str) -> Bool {
  (every j in 0..positions.size {
    positions[j] < entries.size
      and entries[positions[j]].draws_on(id)
      and every i in 0..j { positions[i] < positions[j] }
  })
    and every at, entry in entries {
      if entry.draws_on(id) { positions.any(position => position == at) }
    }
}

proof fn skip_others(entries: [Entry], start: Int, end: Int, id: Str, day: Date) {
  require 0 <= start <= end <= entries.size
  require every at in start..end { not entries[at].draws_on(id) }
  decreases end - start
  claim outlasting(entries[..end], id, day) == outlasting(entries[..start], id, day)

  if start < end { skip_others(entries, start, end - 1, id, day) }
}
