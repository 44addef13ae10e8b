// Why making every line's end a line feed leaves the file's lines as they were.
part of phrasebook

// The text begins with a line's end, or else with a byte of its first line. Either way, the two
// sides do the same with that, and the rest follows by induction.
proof fn replacing_ends_keeps_the_lines(text: [u8]) {
  claim text.replace("\r\n", "\n").replace("\r", "\n").parts('\n') == lines_in(text)
  decreases text.size

  if text.is_empty() { return }
  rest = if text.starts_with("\r\n") { text[2..] } else { text[1..] }
  replacing_ends_keeps_the_lines(rest)

  paired = text.replace("\r\n", "\n")
  replace_goes_from_the_left(text, "\r\n", "\n")
  prove paired.size > 0 and paired[1..] == rest.replace("\r\n", "\n")
  replace_goes_from_the_left(paired, "\r", "\n")
  fed = paired.replace("\r", "\n")
  fed_rest = rest.replace("\r\n", "\n").replace("\r", "\n")
  if text[0] is '\n' | '\r' {
    prove fed == ['\n'] + fed_rest
    prove fed.parts('\n') == [[]] + fed_rest.parts('\n')
    prove lines_in(text) == [[]] + lines_in(rest)
  } else {
    prove fed == [text[0]] + fed_rest
    prove fed.parts('\n') == [[text[0]] + fed_rest.parts('\n')[0]] + fed_rest.parts('\n')[1..]
    prove lines_in(text) == [[text[0]] + lines_in(rest)[0]] + lines_in(rest)[1..]
  }
}

proof fn replace_goes_from_the_left(text: [u8], sought: [u8], other: [u8]) {
  require text.size > 0, sought.size > 0
  claim text.replace(sought, other)
    == if text.starts_with(sought) {
      other + text[sought.size..].replace(sought, other)
    } else {
      [text[0]] + text[1..].replace(sought, other)
    }
}
