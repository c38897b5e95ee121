// A family is the parts that replacements link to each other, on any machine. What happens to one
// part can only affect order lines of its own family, so a change never has to load more than that.
import sql { Row }
import server/db { Tx }
import ./catalog { Catalog, PieceCount, Replacement, SerialRange, Successor, Swap }
import ./past { Period }

pub data Family { parts: List<Text>, catalog: Catalog, periods: Map<Int, Period> }

data PeriodRow is Row { id: Int, recorded_at: Moment, withdrawn_at: Moment? }

// Returns the families of all these parts, as one. A withdrawn replacement still links its parts,
// since a line may have shipped some of them.
pub fn load(edit tx: Tx, parts: [Text]) -> Family {
  var members = Set.of(parts), replacements = List<Replacement>()
  var newest = members.keys()
  while not newest.is_empty() {
    ids = tx.all<Int>("""
      select distinct replacement_id from replacement_piece
      where (old_part = any({newest}) or new_part = any({newest}))
        and replacement_id <> all({replacements.map(replacement => replacement.id)})
      """)

    newest.clear()
    for replacement in load_replacements(edit tx, ids) {
      for part in replacement.old_parts() + replacement.new_parts() {
        if members.add(part) { newest.push(part) }
      }

      replacements.push(replacement)
    }
  }

  rows = tx.all<PeriodRow>(
    "select * from replacement where id = any({replacements.map(replacement => replacement.id)})"
  )
  periods = Map.of(rows, row => (row.id, Period { from: row.recorded_at, until: row.withdrawn_at }))

  withdrawn = replacements.filter(replacement => periods[replacement.id].until is not none)
  replacements.retain(replacement => periods[replacement.id].until is none)
  Family { parts: members.keys(), catalog: Catalog(replacements, withdrawn), periods }
}

data PieceRow is Row {
  replacement_id: Int,
  old_part: Text,
  new_part: Text,
  quantity: PieceCount,
  is_common: Bool,
}

data SerialsRow is Row {
  replacement_id: Int,
  first_serial: catalog.Serial,
  last_serial: catalog.Serial,
}

// Returns them in order of their ids.
pub fn load_replacements(edit tx: Tx, ids: [Int]) -> List<Replacement> {
  if ids.is_empty() { return [] }

  var serials = Map<Int, List<SerialRange>>()
  for row in tx.all<SerialsRow>(
    "select * from replacement_serials where replacement_id = any({ids}) order by position"
  ) {
    range = SerialRange { from: row.first_serial, to: row.last_serial }
    serials.get_or_insert(row.replacement_id, []).push(range)
  }

  pieces = tx.all<PieceRow>("""
    select * from replacement_piece where replacement_id = any({ids})
    order by replacement_id, position
    """)

  pieces.chunks_by(row => row.replacement_id).map(rows => {
    id = rows[0].replacement_id
    Replacement {
      id,
      serials: serials.get(id) else panic("a replacement is saved with its serial numbers"),
      swaps: rows.chunks_by(row => row.old_part[..]).map(swap_of),
    }
  })
}

fn swap_of(rows: [PieceRow]) -> Swap {
  Swap {
    part: rows[0].old_part,
    becomes: rows.map(row => Successor {
      part: row.new_part,
      quantity: row.quantity,
      is_common: row.is_common,
    }),
  }
}

// Saves the swaps and the serial numbers, for a row of `replacement` that has just been added.
pub fn save_replacement(edit tx: Tx, replacement: Replacement) {
  for position, range in replacement.serials {
    tx.execute("""
      insert into replacement_serials (replacement_id, position, first_serial, last_serial)
      values ({replacement.id}, {position}, {range.from}, {range.to})
      """)
  }

  var position = 0
  for swap in replacement.swaps {
    for successor in swap.becomes {
      tx.execute("""
        insert into replacement_piece (replacement_id, position, old_part, new_part, quantity, is_common)
        values ({replacement.id}, {position}, {swap.part}, {successor.part}, {successor.quantity}, {successor.is_common})
        """)
      position += 1
    }
  }
}
