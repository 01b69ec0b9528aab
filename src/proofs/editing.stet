// Why searching the bytes of a text finds the first occurrence of a phrase's characters.
part of editing

proof fn missing_bytes_are_missing_characters(visible: [Character], phrase: [u8]) {
  require is_utf8(phrase)
  require every offset in 0..=encoded(visible).size {
    not appears_at(encoded(visible), phrase, offset)
  }

  claim first_occurrence(code_points(visible), utf8_chars(phrase)) is none

  if first_occurrence(code_points(visible), utf8_chars(phrase)) is some(found) {
    occurrence_is_in_the_bytes(visible, phrase, found.from)
  }
}

proof fn first_bytes_are_first_characters(visible: [Character], phrase: [u8], offset: Int) {
  spec text = encoded(visible)

  require is_utf8(phrase), appears_at(text, phrase, offset)
  require every earlier in 0..offset { not appears_at(text, phrase, earlier) }
  require text.is_boundary(offset)

  claim first_occurrence(code_points(visible), utf8_chars(phrase)) is some(found)
    and found.from == text[..offset].char_count()
    and found.to == found.from + phrase.char_count()

  utf8_chars_cut(text, offset)
  prove text[offset..] == phrase + text[offset + phrase.size..]
  from = utf8_chars(text[..offset]).size
  prove range_list(0, code_points(visible).size + 1)[from] == from
  if first_occurrence(code_points(visible), utf8_chars(phrase)) is some(found) {
    occurrence_is_in_the_bytes(visible, phrase, found.from)
    before = encoded(visible[..found.from])
    decodes_back(visible[..found.from])
    prove before == text[..offset] + before[offset..]
  }
}

proof fn occurrence_is_in_the_bytes(visible: [Character], phrase: [u8], at: Int) {
  require is_utf8(phrase), occurs_at(code_points(visible), utf8_chars(phrase), at)
  claim encoded(visible[..at]).is_prefix_of(encoded(visible))
  claim appears_at(encoded(visible), phrase, encoded(visible[..at]).size)

  end = at + utf8_chars(phrase).size
  decodes_back(visible[at..end])
  utf8_back(encoded(visible[at..end]), phrase)
  prove visible == visible[..at] + visible[at..end] + visible[end..]
}
