test "every character has a label that can be seen, and that's no other's" {
  var seen = Set<Text>()
  for code in 0..0x11_0000 {
    char = Char.of(u32(code)) else continue

    // This is the space's label, and no language's letter.
    if char == '␣' { continue }
    shown = label("{char}")
    expect unicode.display_width(shown) > 0 and not seen.has(shown)
    expect shown.chars.all(part => {
      not (part.is_space() or part.is_unsafe_to_print() or unicode.is_default_ignorable(part))
    })

    // It doesn't merge with whatever is drawn before it.
    expect unicode.first_graphemes(" {shown}", 1) == " "
    seen.add(shown)
  }
}
