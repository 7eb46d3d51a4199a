// Packs a number's text into a word, so that one store can write it.

// The first eight bytes of a positive number's digits and then `after`. Both words have their
// first byte lowest, so each digit, from the last to the first, is put in front by shifting the
// rest up. Bytes past the eighth fall off the top.
pub fn digits_word(number: Int, after: u64) -> u64 {
  var word = after, rest = number
  while rest > 0 {
    word = (word <<% 8) | u64('0' + rest % 10)
    rest /= 10
  }

  word
}

test "a packed number reads as its digits, and then the text after it" {
  number = each(1, 10, 907, 1_234_567, 99_999_999)
  word = digits_word(number, "abcdefgh".bytes.load_le64_padded())
  expect word.le_bytes()[..] == "{number}abcdefgh".bytes[..8]
}
