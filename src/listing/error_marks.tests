test "each error goes under its line" {
  errors = [
    LineError { line_index: 0, message: "first" },
    LineError { line_index: 2, message: "second" },
    LineError { line_index: 2, message: "third" },
  ]
  expect add("a\n\nb\nc", errors) == """
    !! Nothing is saved yet. Fix the 3 errors below.
    a
    !! error: first

    b
    !! error: second
    !! error: third
    c

    """
}

test "removing the marks gives the text back" (are_wrong: List<Bool>) {
  var text = "", errors = List<LineError>()
  for line_index, is_wrong in are_wrong {
    text.add("line {line_index} # !!\n")
    if is_wrong { errors.push(LineError { line_index, message: "wrong" }) }
  }

  expect remove(add(text, errors)) == text
}
