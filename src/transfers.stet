// The records that move material from lot to lot.

// `is_origin` says whether such a record tells how its lots came to exist.
pub table TransferKind | is_origin: Bool {
  mix                  | true
  split                | true
  rework_as            | true
  rework_into          | false
}

// Material from each input went into each output.
pub data Transfer { kind: TransferKind, inputs: [u32], outputs: [u32] }

// Transfer n has the lots in `bounds[n]..bounds[n + 1]`, with its inputs first. A mix has one
// output, and every other kind has one input.
pub data Transfers { kinds: List<TransferKind> = [], bounds: List<u32> = [0], lots: List<u32> = [] }

// Its lots are added to `lots` later, once they have numbers.
pub inline fn Transfers.announce(edit self, kind: TransferKind, lot_count: Size) {
  @bounds.push(u32(@bounds[@kinds.size] + lot_count))
  @kinds.push(kind)
}

pub inline fn Transfers.count(self) -> Size { @kinds.size }

pub spec fn Transfers.lots_of(self, number: Int) -> [u32] {
  @lots.slice(@bounds.get(number) else 0, @bounds.get(number + 1) else 0) else []
}

pub spec fn Transfers.kind_of(self, number: Int) -> TransferKind { @kinds.get(number) else :mix }

pub spec fn Transfers.inputs_of(self, number: Int) -> [u32] {
  opaque

  lots = @lots_of(number)
  lots.slice(0, if @kind_of(number) is :mix { lots.size - 1 } else { 1 }) else []
}

pub spec fn Transfers.outputs_of(self, number: Int) -> [u32] {
  opaque

  lots = @lots_of(number)
  lots.slice(if @kind_of(number) is :mix { lots.size - 1 } else { 1 }, lots.size) else []
}

pub inline fn Transfers.at(self, number: Int) -> Transfer {
  claim 0 <= number < @kinds.size and result.kind == @kind_of(number)
  claim result.inputs == @inputs_of(number) and result.outputs == @outputs_of(number)
  claim result.inputs.is_prefix_of(@lots[@bounds[number]..])
  claim result.inputs.size == 1 or result.outputs.size == 1

  kind = @kinds[number]
  lots = @lots[@bounds[number]..@bounds[number + 1]]
  input_count = if kind is :mix { lots.size - 1 } else { 1 }
  Transfer { kind, inputs: lots[..input_count], outputs: lots[input_count..] }
}

const transfers_per_block = 32

// Calls `handle` with the numbers of a few transfers at a time, and the lots of the few after
// those, so that it can fetch what it will need for them.
pub inline fn Transfers.each_block(self, handle: fn(Int, Int, [u32])) {
  count = @count()
  var start = 0
  while start < count {
    end = min(start + transfers_per_block, count)
    handle(start, end, @lots[@bounds[end]..@bounds[min(end + transfers_per_block, count)]])
    start = end
  }
}
