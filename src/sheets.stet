// Long output is printed a sheet at a time, and text that repeats is kept to be printed again.

// The bytes in a sheet, and the most that are kept.
pub data Limits { sheet: Size = 384 << 10, kept: Size = 8 << 20 }
