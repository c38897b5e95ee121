// A short way to write replacements and lines in tests.
import ./catalog { PieceCount, Replacement, Serial, SerialRange, Successor, Swap }
import ./line { Line }
import ./order_view { BatchView, LineView }
import ./piece { Piece }

// Reads swaps such as "A > X, 2 Y, ~BOLT; B > Z", where ~ marks a common part.
pub fn swaps(text: Str) -> List<Swap> {
  text.split(';').map(swap => {
    (part, becomes) = swap.cut('>')
    Swap {
      part: part.trim(),
      becomes: (becomes else panic("a swap has a >")).split(',').map(successor),
    }
  })
}

fn successor(text: Str) -> Successor {
  (count, name) = match text.words().list() {
    [name] => (1, name)
    [count, name] => (count.to_int() else panic("a count comes first"), name)
    else => panic("a successor is a count and a part")
  }

  Successor {
    part: name.trim_prefix("~"),
    quantity: PieceCount(count),
    is_common: name.starts_with("~"),
  }
}

// Writes swaps as `swaps` reads them.
pub fn describe_swaps(written: [Swap]) -> Text {
  written
    .map(swap => {
      kit = swap.becomes.map(
        next => "{next.quantity} {if next.is_common { "~" } else { "" }}{next.part}"
      )
      "{swap.part} > {kit.join(", ")}"
    })
    .join("; ")
}

pub fn replacement(id: Int, text: Str, from: Serial = 0, to: Serial = 999) -> Replacement {
  Replacement { id, serials: [SerialRange { from, to }], swaps: swaps(text) }
}

// "2x(X!, Y, 3 Z?)" is two units that each have X shipped and Y ready, and wait for three Z.
// Any hold follows in brackets.
pub fn describe(line: Line) -> Text { describe_view(order_view.of_line(line)) }

pub fn describe_view(line: LineView) -> Text { line.supply.map(describe_batch).join(" ") }

fn describe_batch(batch: BatchView) -> Text {
  pieces = marked(batch.shipped, "!") + marked(batch.ready, "") + marked(batch.waiting, "?")
  hold = batch.hold.map(reason => "[{reason.name}]") else ""
  "{batch.units}x({pieces.join(", ")}){hold}"
}

fn marked(pieces: [Piece], mark: Str) -> List<Text> {
  pieces.map(piece => {
    if piece.quantity == 1 { "{piece.part}{mark}" } else { "{piece.quantity} {piece.part}{mark}" }
  })
}
