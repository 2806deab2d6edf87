// Why dividing the keys among workers doesn't change any root.
part of shares

proof fn first_byte_decides(key: Key, bits: Int) {
  require 0 <= bits <= 8
  decreases bits

  claim leading_number(key, bits) == Int(key[0]) >> (8 - bits)

  if bits > 0 {
    first_byte_decides(key, bits - 1)
    prove leading_number(key, bits) == Int(key[0]) >> (8 - bits) by { cases bits }
  }
}

pub proof fn same_number_is_same_prefix(a: Key, b: Key, bits: Int) {
  require leading_number(a, bits) == leading_number(b, bits)
  decreases bits

  claim same_prefix(a, b, bits)

  if bits > 0 { same_number_is_same_prefix(a, b, bits - 1) }
}
