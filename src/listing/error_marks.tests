import /src/dictionary/dictionary
import ./assembler

test "each error goes under its line" {
  errors = [
    LineError { line_index: 0, message: "first" },
    LineError { line_index: 2, message: "second" },
    LineError { line_index: 2, message: "third" },
  ]
  var marks = Marks()
  expect add("a\n\nb\nc", errors, edit marks) == """
    !! Nothing is saved yet. Fix the 3 errors below.
    a
    !! error: first

    b
    !! error: second
    !! error: third
    c

    """
}

test "removing the marks gives the text back" (are_wrong: List<Bool>) {
  var text = "", errors = List<LineError>()
  for line_index, is_wrong in are_wrong {
    text.add("line {line_index} # !!\n")
    if is_wrong { errors.push(LineError { line_index, message: "wrong" }) }
  }

  var marks = Marks()
  marked = add(text, errors, edit marks)
  expect remove(marked, marks) == text
}

table Line | text: Str             | is_wrong: Bool {
  command  | "LIGHT 0a [level=10]" | false
  comment  | "  # LIGHT !! zz"     | false
  blank    | ""                    | false
  bad_name | "DARK 0a"             | true
  two_bad  | "LIGHT ! \r é"        | true
  field    | "LIGHT 0a [level=1]"  | true
  unclosed | "LIGHT 0a [!! # ]"    | true
  no_wait  | "delay 0"             | true
}

test "real errors are under just the wrong lines, and all come out again" (lines: List<Line>) {
  dictionary = dictionary.parse("command 0x51 LIGHT\nfield level byte 0")
  ending = each("\n", "\r\n")
  text = lines.map(line => "{line.text}{ending}").join("")
  _ = assembler.assemble(text, dictionary) catch invalid {
    var marks = Marks()
    marked = add(text, invalid.errors, edit marks)
    var seen = List<(Str, Bool)>()
    for line in marked.lines()[1..] {
      if line.starts_with("!! error: ") {
        seen[seen.size - 1].1 = true
      } else {
        seen.push((line, false))
      }
    }

    expect seen == lines.map(line => (line.text, line.is_wrong))
    expect remove(marked, marks) == text.replace("\r\n", "\n")
    return
  }

  expect lines.all(line => not line.is_wrong)
}

test "a mark is only dropped as it was written, apart from spaces at its end" {
  var marks = Marks()
  _ = add("a", [LineError { line_index: 0, message: "wrong" }], edit marks)
  others = "a\n \t!! error: wrong\n!! error: other\n! b\nc !!"
  expect remove("!! error: wrong \t\n{others}", marks) == "{others}\n"
}
