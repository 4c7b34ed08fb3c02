test skip {
  "1 22 333", 0    => Stop { at: 0, passed: 0 }
  " 1\r\n\t22 ", 1 => Stop { at: 5, passed: 1 }
  "1 22 333", 3    => Stop { at: 8, passed: 3 }
  "1 22 ", 9       => Stop { at: 5, passed: 2 }
  "", 0            => Stop { at: 0, passed: 0 }
}

expect first("12.5\n3") == "12.5".bytes and first("7") == "7".bytes and first(" 7").is_empty()
expect finished("1 2") == "1 ".bytes and finished("1\n") == "1\n".bytes and finished("1").is_empty()

test "words and gaps of any length are found, across blocks" (sizes: List<(u8, u8)>, cut: Bool) {
  var text = "", starts = List<Int>()
  for (word, gap) in sizes {
    starts.push(text.size)
    text.add("7".repeat(Int(word) + 1) + " ".repeat(Int(gap) + 1))
  }

  input = if cut { text.trim_end() } else { text[..] }
  for count, at in starts { expect skip(input, count) == Stop { at, passed: count } }
  for count in starts.size..starts.size + 2 {
    expect skip(input, count) == Stop { at: input.size, passed: starts.size }
  }
}

test "a block that's full of short words" {
  text = "1 ".repeat(100)
  for count in 0..100 {
    expect skip(text, count) == Stop { at: 2 * count, passed: count }
  }
}
