// Long output is printed a chunk at a time, and text that repeats is kept to be printed again.

// The bytes in a chunk, and the most that are kept. They never change what's printed.
pub data BufferSizes { chunk: Size = 384 << 10, kept: Size = 8 << 20 }
