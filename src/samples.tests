// The machines in machines/, as their files describe them.
pub const flat: Str = embed "../machines/flat.txt"
pub const maypole: Str = embed "../machines/maypole.txt"
pub const plait: Str = embed "../machines/plait.txt"
pub const six: Str = embed "../machines/six.txt"
pub const square: Str = embed "../machines/square.txt"
