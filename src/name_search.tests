import unicode

test "every character that folds to ASCII is known to" {
  for code in 0x80..0x20000 {
    char = Char.of(u32(code)) else continue
    if Int(unicode.fold_char(char)) < 0x80 { expect has_folding_to_ascii("{char}") }
  }
}
