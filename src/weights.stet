// Terms for the claims that no piece is lost or added.
//
// Give each part any weight at all, as long as every kit weighs as much as the part that it
// replaces. If two lists of pieces always weigh the same, then they answer the same order.
import ./catalog { Catalog, Successor }
import ./line { Batch, Line, has_same_terms, per_unit, tally }
import ./piece { Piece, Step }
import ./supply { Depot }

pub type Weights = Map<Text, Int>

pub spec fn weight_of(part: Str, weights: Weights) -> Int { weights.get(part) else 0 }

pub spec fn weight(pieces: [Piece], weights: Weights) -> Int {
  pieces.sum(piece => piece.quantity * weight_of(piece.part, weights))
}

pub spec fn planned_weight(unit: Batch, weights: Weights) -> Int {
  weight(unit.ready, weights) + weight(unit.waiting, weights)
}

pub spec fn kit_weight(kit: [Successor], weights: Weights) -> Int {
  kit.sum(successor => successor.quantity * weight_of(successor.part, weights))
}

pub spec fn is_balanced(catalog: Catalog, serial: Int, weights: Weights) -> Bool {
  every id, replacement in catalog.replacements {
    if catalog.lists_machine(id, serial) {
      every swap in replacement.swaps {
        kit_weight(swap.becomes, weights) == weight_of(swap.part, weights)
      }
    }
  }
}

// The step's kit weighs as much as the part that it replaced, even if it has been withdrawn.
pub spec fn is_step_balanced(step: Step, depot: Depot, weights: Weights) -> Bool {
  found = depot.catalog.withdrawn.get(step.replacement)
    else depot.catalog.replacements.get(step.replacement)
  replacement = found else return true
  every swap in replacement.swaps {
    if swap.part == step.replaces {
      kit_weight(swap.becomes, weights) == weight_of(swap.part, weights)
    }
  }
}

pub spec fn are_vias_balanced(pieces: [Piece], depot: Depot, weights: Weights) -> Bool {
  every piece in pieces {
    every step in piece.via { is_step_balanced(step, depot, weights) }
  }
}

// Owed pieces that came by several steps may be folded back into a part in their `via`. So the
// kits of those steps have to balance too.
pub spec fn folds_evenly(owed: [Piece], depot: Depot, weights: Weights) -> Bool {
  opaque
  are_vias_balanced(owed, depot, weights) or every piece in owed { is_never_folded(piece) }
}

// It's proved to agree with needs.sure_steps, which planning and the last check go by.
pub spec fn is_never_folded(piece: Piece) -> Bool { piece.via.size <= 1 }

pub spec fn all_fold_evenly(line: Line, depot: Depot, weights: Weights) -> Bool {
  every batch in line.batches { folds_evenly(batch.owed, depot, weights) }
}

// The unit's plan supplies just what it's owed.
pub spec fn supplies_owed(unit: Batch, depot: Depot, serial: Int) -> Bool {
  every weights: Weights {
    if is_balanced(depot.catalog, serial, weights) and folds_evenly(unit.owed, depot, weights) {
      planned_weight(unit, weights) == weight(unit.owed, weights)
    }
  }
}

pub spec fn all_supply_owed(batches: [Batch], depot: Depot, serial: Int) -> Bool {
  every batch in batches { supplies_owed(batch, depot, serial) }
}

// What the unit has shipped and is owed make one of `part`, and its plan supplies what's owed.
pub spec fn is_one_of(unit: Batch, part: Str, weights: Weights) -> Bool {
  weight(unit.shipped, weights) + weight(unit.owed, weights) == weight_of(part, weights)
    and planned_weight(unit, weights) == weight(unit.owed, weights)
}

pub spec fn are_whole(batches: [Batch], part: Str, weights: Weights) -> Bool {
  every batch in batches { is_one_of(batch, part, weights) }
}

// A new line is whole, and stays so as it's planned and shipped.
pub spec fn is_whole(line: Line, weights: Weights) -> Bool {
  are_whole(line.batches, line.ordered.part, weights)
}

// The units that count as filled never outweigh all that has shipped.
pub proof fn filled_units_have_shipped(line: Line, weights: Weights) {
  require is_whole(line, weights), every _, each in weights { each >= 0 }
  claim every batch in line.batches {
    if batch.owed.is_empty() {
      weight(batch.shipped, weights) == weight_of(line.ordered.part, weights)
    }
  }

  claim tally(line.batches, :filled) * weight_of(line.ordered.part, weights)
    <= line.batches.sum(batch => batch.units * weight(batch.shipped, weights))

  spec whole = weight_of(line.ordered.part, weights)
  sum_scaled(
    line.batches,
    whole,
    batch => batch.units * per_unit(batch.shipped, batch.owed, :filled),
    batch => batch.units * per_unit(batch.shipped, batch.owed, :filled) * whole,
  )
}

pub proof fn planning_keeps_whole(
  after: Line,
  before: Line,
  depot: Depot,
  serial: Int,
  weights: Weights,
) {
  require has_same_terms(after, before), all_supply_owed(after.batches, depot, serial)
  claim if is_balanced(depot.catalog, serial, weights)
      and all_fold_evenly(after, depot, weights)
      and is_whole(before, weights) {
    is_whole(after, weights)
  }

  if is_whole(before, weights) {
    prove tally(before.batches, :unlike(before.ordered.part, weights)) == 0
  }
}
