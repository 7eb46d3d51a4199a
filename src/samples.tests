// The files of machines that several tests use.
pub const flat: Str = embed "../machines/flat.txt"
pub const maypole: Str = embed "../machines/maypole.txt"
pub const plait: Str = embed "../machines/plait.txt"
pub const six: Str = embed "../machines/six.txt"
pub const square: Str = embed "../machines/square.txt"

// Its two strands twist, and then untwist.
pub const untwisting = """
  wheel A 4
  wheel B 4 at 0 8
  wheel C 4 at 8 0
  wheel D 4 at 8 8
  switch all=pass A-C=keep
  bobbins red B.3 B.1

  """
