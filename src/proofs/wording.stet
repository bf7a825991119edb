// Where a character that's kept ends up in a wording.
part of wording

spec fn count_kept_references(text: [Character], version: Version) -> Int {
  text.count(
    character => character.glyph is :reference and not is_left_out(character.format, version)
  )
}

proof fn kept_character_moves_up(
  text: [Character],
  source: [Character],
  version: Version,
  index: Int,
) {
  require is_wording_of(text, source, version)
  require 0 <= index < source.size and not is_left_out(source[index].format, version)
  claim count_kept(source[..index], version) < text.size
  claim text[count_kept(source[..index], version)].glyph == source[index].glyph
  claim text[..count_kept(source[..index], version)].count(each => each.glyph is :reference)
    == count_kept_references(source[..index], version)

  at = count_kept(source[..index], version)
  kept = source.filter(character => not is_left_out(character.format, version))
  prove source == source[..index] + [source[index]] + source[index + 1..]
  prove kept[..at]
    == source[..index].filter(character => not is_left_out(character.format, version))
  prove kept[at] == source[index]
  prove text[..at].count(each => each.glyph is :reference)
    == kept[..at].count(each => each.glyph is :reference)
}
