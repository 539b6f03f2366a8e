import ./samples { drawing, slit }

const sample = """
  # A comment
  sheet 3x2
  slit 1,1 2,1
  color r #d33

  picture flag 2x1
    #r..
    ..r#

  picture dot 1x1
    r.
    ..
  """

test "a brief is read, and its pictures are cut into fragments" {
  brief = parse(each(copy sample, "\u{feff}" + sample.replace("\n", "\r\n")))
  expect brief.sheet.columns == 3 and brief.sheet.rows == 2
  expect brief.sheet.slits == [slit(1, 1, 2, 1)]
  expect brief.colors['r'] == "#d33"
  expect brief.pictures.map(picture => picture.name) == ["flag", "dot"]
  expect brief.pictures[0].fragments.row(0) == [drawing("#r/.."), drawing("../r#")]
}

test "a mistake is reported with its line" {
  (text, line_number, words) = each(
    ("", 1, "begin with"),
    ("\nslit 1,1 2,1", 2, "begin with"),
    ("sheet four", 1, "a size like"),
    ("sheet 9x8", 1, "1 to 64 squares"),
    ("sheet 2x2\nsheet 2x2", 2, "expected slit"),
    ("sheet 2x2\nslit 1,1", 2, "slit 1,2 3,2"),
    ("sheet 2x2\nslit 0,1 2,1", 2, "into pieces"),
    ("sheet 2x2\ncolor r red", 2, "color r #"),
    ("sheet 2x2\ncolor r #12345", 2, "color r #"),
    ("sheet 2x2\nscatter 0", 2, "from 1 to 64"),
    ("sheet 2x2\npicture a", 2, "picture heart"),
    ("sheet 2x2\npicture a 1x0", 2, "from 1 square"),
    ("sheet 2x2\npicture a 9223372036854775807x2", 2, "from 1 square"),
    ("sheet 2x2\npicture a\u{1b} 1x1\n#", 2, "can't be printed"),
    ("sheet 2x2\npicture a 1x1", 2, "equal squares"),
    ("sheet 2x2\npicture a 1x1\n##", 3, "equal squares"),
    ("sheet 2x2\npicture a 1x1\n##\n#", 4, "this row has 1"),
    ("sheet 2x2\npicture a 1x1\nq", 3, "q needs a color"),
    ("sheet 2x2\npicture a 1x1\n#\npicture b 1x1", 4, "a blank line"),
    ("sheet 2x2\npicture a 1x1\n#\n\npicture a 1x1\n#", 5, "two pictures"),
    ("sheet 2x2\npicture a 1x1\n#\n\npicture b 1x1\n##\n##", 7, "2 pixels wide"),
  )

  _ = parse(text) catch e {
    expect e.line_number == line_number and e.message.contains(words)
    return
  }

  panic("it was accepted")
}

test "damaged input is read or refused, without a panic" (position: u16, new_byte: u8?) {
  var input = copy sample.bytes
  index = Int(position) % input.size
  if new_byte is some(byte) { input[index] = byte } else { input.truncate(index) }
  _ = parse(input.utf8_lossy()) catch _ {}
}
