// The wheels' names, in order and all in one text, with a hash table to find them by.

// A name runs from its `bounds` to the next. A slot has a name's index plus 1, or 0 if it's empty,
// and at least half are empty.
pub type Names { text: Text = "", bounds: List<Size> = [0], slots: List<u32> = [0, 0] }

pub fn Names.new() -> Names { Names {} }
pub fn Names.count(self) -> Size { @bounds.size - 1 }
pub inline fn Names.at(self, index: Size) -> Str { @text[@bounds[index]..@bounds[index + 1]] }

pub inline fn Names.find(self, name: Str) -> Size? { Size.of(Int(@slots[@slot_for(name)]) - 1) }

// Names often come in order, or in reverse order, which is quicker to check than the table.
pub inline fn Names.find_near(self, name: Str, guess: Size) -> Size? {
  for index in [guess, guess + 1, guess - 1] {
    if 0 <= index < @count() and @has_at(index, name) { return index }
  }

  @find(name)
}

inline fn Names.has_at(self, index: Size, name: Str) -> Bool {
  @text.bytes[@bounds[index]..@bounds[index + 1]] == name.bytes
}

// Returns false if the name is there already.
pub fn Names.add(edit self, name: Str) -> Bool {
  @make_room(1)
  slot = @slot_for(name)
  if @slots[slot] != 0 { return false }
  @text.add(name)
  @bounds.push(@text.size)
  @slots[slot] = u32(@count())
  true
}

pub fn Names.make_room(edit self, more: Size) {
  var size = @slots.size
  while size < 2 * (@count() + more) { size *= 2 }
  if size == @slots.size { return }
  @slots = List.filled(size, 0)
  for index in 0..@count() { @slots[@slot_for(@at(index))] = u32(index + 1) }
}

// The slot that has the name, or else the one that it would go in.
inline fn Names.slot_for(self, name: Str) -> Size {
  mask = @slots.size - 1
  var slot = hash(name) & mask
  while @slots[slot] != 0 and not @has_at(@slots[slot] - 1, name) { slot = (slot + 1) & mask }

  slot
}

// The odd number is 2^64 divided by the golden ratio, which mixes each bit into those above it.
inline fn hash(name: [u8]) -> Int {
  var mixed: u64 = 0
  for at in 0..name.size by 8 {
    mixed = (mixed ^ name[at..].load_le64_padded()) *% 0x9e37_79b9_7f4a_7c15
    mixed = (mixed ^ (mixed >> 32)) *% 0x9e37_79b9_7f4a_7c15
  }

  Int(mixed >> 28)
}

test "names are added and found as they are in a list" (added: List<Text>, other: Text) {
  var names = Names(), plain = List<Text>()
  for name in added + added {
    expect names.add(name) == not plain.has(name)
    _ = plain.push_unique(name)
  }

  expect List.filled_by(names.count(), index => "{names.at(index)}") == plain
  for name in added + [other] {
    expect names.find(name) == plain.find(name) and names.find_near(name, 1) == plain.find(name)
  }
}
