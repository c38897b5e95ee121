// The routes by which engineers record replacements.
import error
import json { Json }
import sql { Row }
import server/db { Page, Tx }
import server/http { Created }
import server/owned
import server/row
import server/row_ids
import server/verbs { Verbs }
import ./access { Engineer, Viewer }
import ./backlog
import ./catalog { PartNumber, Refusal, Replacement, SerialRange, Swap }
import ./family
import ./turns

pub fn add_routes(edit router: http.Router<Text>) {
  router.query("GET /replacements", list_replacements)
  router.change("POST /replacements", record)
  router.change("POST /replacements/:id/withdraw", withdraw)
}

data ReplacementView is Json {
  id: Int,
  serials: List<SerialRange>,
  swaps: List<Swap>,
  recorded_at: Moment,
  withdrawn_at: Moment?,
}

// A replacement is never deleted, so a repeated request may always be shown its first reply.
ReplacementView is row_ids.Searchable { skip swaps }

data Heading is Row { id: Int, recorded_at: Moment, withdrawn_at: Moment? }

fn Heading.view(self, replacement: Replacement) -> ReplacementView {
  ReplacementView {
    id: @id,
    serials: replacement.serials,
    swaps: replacement.swaps,
    recorded_at: @recorded_at,
    withdrawn_at: @withdrawn_at,
  }
}

data Filter is http.Query { part: PartNumber? = none }

fn list_replacements(
  _: Viewer,
  edit tx: Tx,
  filter: Filter,
  paging: owned.Wanted<100>,
) -> Page<ReplacementView> {
  var rows: sql.Rows<Heading> = "select * from replacement"
  if filter.part is some(part) {
    rows = rows.where("""
      id in (select piece.replacement_id from replacement_piece piece
             where piece.old_part = {part} or piece.new_part = {part})
      """)
  }

  page = tx.page<Heading>(rows, "id", paging.page())
  details = family.load_replacements(edit tx, page.items.map(heading => heading.id))
  Page {
    items: List.filled_by(page.items.size, at => page.items[at].view(details[at])),
    next: page.next,
  }
}

type Ranges = List<SerialRange> where 1 <= it.size <= 100, "must have 1 to 100 ranges"
type Swaps = List<Swap> where 1 <= it.size <= 50, "must have 1 to 50 swaps"

// `corrects` withdraws that replacement in the same step, so that nothing can ship in between.
data NewReplacement is Json {
  swaps: Swaps,
  serials: Ranges = [SerialRange {}],
  corrects: Int? = none,
}

fn record(_: Engineer, edit tx: Tx, new: NewReplacement) -> Created<ReplacementView> {
  claim if succeeds {
    backlog.is_up_to_date() and every swap in new.swaps { backlog.has_renewed(swap.part) }
  }

  claim before backlog.replan(_, parts, _) {
    every mark_withdrawn(_, _) returned corrected {
      every swap in corrected.1.swaps { parts.has(swap.part) }
    }
  }

  check_swaps(new.swaps)
  turns.wait(edit tx)
  heading =
    row.required(tx.execute_one<Heading>("insert into replacement default values returning *"))
  replacement = Replacement { id: heading.id, serials: new.serials, swaps: new.swaps }
  named = replacement.old_parts() + replacement.new_parts()
  if tx.all<Text>("select number from part where number = any({named})").size < Set.of(named).size {
    fail error.bad_request("A swap names a part that isn't in the catalog.", code: "unknown_part")
  }

  released = if new.corrects is some(id) { mark_withdrawn(edit tx, id).1.old_parts() } else { [] }
  var related = family.load(edit tx, named)
  related.catalog.record(replacement) catch refusal { fail explain(refusal) }
  family.save_replacement(edit tx, replacement)
  backlog.replan(edit tx, named + released)
  Created(heading.view(replacement))
}

fn withdraw(_: Engineer, edit tx: Tx, id: Int) -> ReplacementView {
  claim if succeeds {
    backlog.is_up_to_date() and every swap in result.swaps { backlog.has_renewed(swap.part) }
  }

  turns.wait(edit tx)
  (heading, replacement) = mark_withdrawn(edit tx, id)
  backlog.replan(edit tx, replacement.old_parts())
  heading.view(replacement)
}

fn mark_withdrawn(edit tx: Tx, id: Int) -> (Heading, Replacement) {
  replacement = error.found(family.load_replacements(edit tx, [id]).first())
  heading = tx.execute_one<Heading>("""
    update replacement set withdrawn_at = clock_timestamp()
    where id = {id} and withdrawn_at is null returning *
    """)
    else fail error.conflict("Replacement {id} has been withdrawn already.", code: "withdrawn")

  (heading, replacement)
}

fn check_swaps(swaps: [Swap]) {
  if Set.of(swaps.map(swap => swap.part[..])).size < swaps.size {
    fail error.bad_request("A part is replaced twice.")
  }

  for swap in swaps {
    if swap.becomes.all(successor => successor.is_common) {
      fail error.bad_request("Each swap needs a successor that isn't a common part.")
    }

    if Set.of(swap.becomes.map(successor => successor.part[..])).size < swap.becomes.size {
      fail error.bad_request("A swap lists a successor twice.")
    }
  }
}

fn explain(refusal: Refusal) -> error.Error {
  match refusal {
    :overlaps(id) => error.conflict(
      "Replacement {id} already replaces one of these parts on one of these machines.",
      code: "overlaps",
    )
    :circular => error.conflict("A part would end up replacing itself.", code: "circular")
    :too_large => error.conflict(
      "One part would become over {catalog.max_pieces} pieces, or have over {catalog.max_entries} entries in its tree of successors.",
      code: "too_large",
    )
  }
}
