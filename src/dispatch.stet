// The last check before anything ships. It judges the stored plans by the facts as they are now, so
// a plan that wasn't renewed can't send the wrong parts.
import ./catalog { Catalog, Money, Replacement }
import ./holds { is_within }
import ./line { Batch, Line }
import ./part_sets { Lineage, PartSet }
import ./piece { all_fit }

// Another order for the same machine: the parts that it has shipped, and those that are to come.
pub data OtherOrder { sent: Set<Text>, owed: Set<Text> }

// `lines` are those of one order that are about to ship. `sets_sent_new` is as in planner.Order.
pub data Dispatch {
  catalog: Catalog,
  serial: Int,
  lines: List<Line>,
  sent_on_order: Set<Text>,
  other_orders: List<OtherOrder>,
  sets_sent_new: Set<Int>,
}

// Whether all that the lines have ready may ship.
pub fn Dispatch.is_safe(self) -> Bool {
  claim if result {
    every line in @lines {
      every batch in line.batches {
        all_fit(batch.ready, @catalog, @serial) and is_within(batch, line.approved_price)
      }
    }
  }

  claim if result and @catalog.is_unambiguous(@serial) {
    every id, set in @catalog.replacements {
      if @lineage().is_set(id) { not @would_mix(set) }
    }
  }

  if not @lines.all(line => line.batches.all(batch => @allows(batch, line.approved_price))) {
    return false
  }

  ready = ready_parts(@lines)
  sets = part_sets.around(@catalog, @serial, ready)
  if sets.any(set => @mixes(ready, set)) { return false }

  prove every _, replacement in @catalog.replacements {
    @has_old_ready(replacement) == @lineage().has_old(replacement, ready)
      and @has_new_ready(replacement) == @lineage().has_new(replacement, ready)
  }

  prove every _, replacement in @catalog.replacements {
    if @would_mix(replacement) { @has_old_ready(replacement) or @has_new_ready(replacement) }
  }

  true
}

fn Dispatch.allows(self, batch: Batch, limit: Money) -> Bool {
  claim result == (all_fit(batch.ready, @catalog, @serial) and is_within(batch, limit))

  batch.ready.is_empty()
    or (batch.ready.all(piece => piece.fits(@catalog, @serial)) and batch.unit_price() <= limit)
}

fn Dispatch.mixes(self, ready: Set<Text>, set: PartSet) -> Bool {
  proved require every part: Text { ready.has(part) == is_ready(@lines, part) }
  claim every replacement: Replacement {
    if @lineage().describes(set, replacement) and @would_mix(replacement) { result }
  }

  was_sent_new = @sent_on_order.has_any(set.new_parts)
    or @other_orders.any(other => other.sent.has_any(set.new_parts))
    or @sets_sent_new.has(set.replacement)
  if ready.has_any(set.old_parts) and (was_sent_new or ready.has_any(set.new_parts)) { return true }

  is_awaited = not was_sent_new
    and @other_orders.any(
      other => other.sent.has_any(set.old_parts) and other.owed.has_any(set.old_parts)
    )
  ready.has_any(set.new_parts) and (is_awaited or @sent_on_order.has_any(set.old_parts))
}

fn ready_parts(lines: [Line]) -> Set<Text> {
  claim every part: Text { result.has(part) == is_ready(lines, part) }

  var parts = Set<Text>()
  for line in lines {
    for batch in line.batches {
      for piece in batch.ready { _ = parts.add(piece.part) }
    }
  }

  parts
}

// ## Terms for the claims

spec fn Dispatch.lineage(self) -> Lineage { Lineage { catalog: @catalog, serial: @serial } }

spec fn is_ready(lines: [Line], part: Str) -> Bool {
  any line in lines {
    any batch in line.batches {
      any piece in batch.ready { piece.part == part }
    }
  }
}

spec fn Dispatch.has_old_ready(self, set: Replacement) -> Bool {
  any part: Text { is_ready(@lines, part) and @lineage().is_old(set, part) }
}

spec fn Dispatch.has_new_ready(self, set: Replacement) -> Bool {
  any part: Text { is_ready(@lines, part) and @lineage().is_new(set, part) }
}

// Rule 2 in NOTES.md, broken in each of the ways that it can be.
spec fn Dispatch.would_mix(self, set: Replacement) -> Bool {
  opaque
  lineage = @lineage()
  was_sent_new = lineage.has_new(set, @sent_on_order)
    or any other in @other_orders { lineage.has_new(set, other.sent) }
    or @sets_sent_new.has(set.id)
  is_partway = any other in @other_orders {
    lineage.has_old(set, other.sent) and lineage.has_old(set, other.owed)
  }

  (@has_old_ready(set) and @has_new_ready(set))
    or (@has_old_ready(set) and was_sent_new)
    or (@has_new_ready(set) and lineage.has_old(set, @sent_on_order))
    or (@has_new_ready(set) and is_partway and not was_sent_new)
}
