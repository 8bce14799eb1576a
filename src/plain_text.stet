// Text that's quoted in another agency's explanation mustn't be able to start a line of its own
// there.

pub fn has_control_char(text: Str) -> Bool {
  text.chars.any(char => Int(char) is 0..=0x1F | 0x7F..=0x9F)
}
