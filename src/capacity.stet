// How large a history can be.

// A link's word has two bits for its kind, and the rest for a lot.
pub const lot_bits = 30
pub const most_lots = 1 << lot_bits

internal const too_large = "a history has over 2^30 lots or links"
