// What a caller has recorded, in the caller's own names, and what the spec makes of that. The
// package's claims use these words, and none of it runs.

import ./names { Name }
import ./transfers { TransferKind }

pub spec data TransferEntry { kind: TransferKind, inputs: List<Name>, outputs: List<Name> }

pub spec data UseEntry { equipment: Name, lot: Name, start: Moment, end: Moment }

pub spec data CleaningEntry { equipment: Name, time: Moment }

pub spec data Diary {
  receipts: List<Name> = [],
  finishes: List<Name> = [],
  transfers: List<TransferEntry> = [],
  uses: List<UseEntry> = [],
  cleanings: List<CleaningEntry> = [],
}

pub spec fn Diary.with_transfer(
  self,
  kind: TransferKind,
  inputs: [Name],
  outputs: [Name],
) -> Diary {
  Diary { ..self, transfers: @transfers + [TransferEntry { kind, inputs, outputs }] }
}

pub spec fn Diary.mentions(self, lot: [u8]) -> Bool {
  @receipts.has(lot)
    or @finishes.has(lot)
    or (any entry in @transfers { entry.inputs.has(lot) or entry.outputs.has(lot) })
    or any use in @uses { use.lot == lot }
}
