// These are written out from Unicode 17's lists, so that the test doesn't share the code's tables.
fn is_listed_as_control(code: Int) -> Bool { code is 0..=0x1f | 0x7f..=0x9f }

fn is_listed_as_unseen(code: Int) -> Bool {
  is_space = code is 0x20 | 0xa0 | 0x1680 | 0x2000..=0x200a | 0x2028 | 0x2029 | 0x202f
    or code is 0x205f | 0x3000
  is_format = code is 0xad | 0x600..=0x605 | 0x61c | 0x6dd | 0x70f | 0x890 | 0x891 | 0x8e2
    or code is 0x180e | 0x200b..=0x200f | 0x202a..=0x202e | 0x2060..=0x2064 | 0x2066..=0x206f
    or code is 0xfeff | 0xfff9..=0xfffb | 0x110bd | 0x110cd | 0x13430..=0x1343f
    or code is 0x1bca0..=0x1bca3 | 0x1d173..=0x1d17a | 0xe0001 | 0xe0020..=0xe007f
  is_ignorable = code is 0x34f | 0x115f | 0x1160 | 0x17b4 | 0x17b5 | 0x180b..=0x180f | 0x2065
    or code is 0x3164 | 0xfe00..=0xfe0f | 0xffa0 | 0xfff0..=0xfff8 | 0xe0000..=0xe0fff
  is_listed_as_control(code) or is_space or is_format or is_ignorable or code == 0x2800
}

fn is_judged_as_listed(c: Char) -> Bool {
  is_seen = not is_listed_as_unseen(Int(c))
  (Reference.of("{c}1") is not none) == is_seen
    and (Reference.of("I{c}") is not none) == is_seen
    and (Reference.of("I{c}1") is none) == is_listed_as_control(Int(c))
    and (Name.of(" {c}") is not none) == is_seen
    and (Note.of("{c} ") is not none) == is_seen
    and Name.of("{c}A{c}") is not none
    and Note.of("{c}A{c}") is not none
}

test "each of Unicode's characters is taken or refused as the lists say, wherever it stands" {
  plane = each(0..=16)
  chars = List.filled_by(0x10000, at => u32(plane * 0x10000 + at)).filter_map(code => Char.of(code))
  expect chars.filter(c => not is_judged_as_listed(c)).map(c => Int(c).hex(4)) == []
}
