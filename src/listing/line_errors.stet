// What's wrong with a table's text, line by line.

pub module

// `line_index` counts from 0.
pub data LineError { line_index: Int, message: Text }

// Every error in a text, in the order of their lines.
pub data InvalidText { errors: List<LineError> }

pub spec fn are_in_order(errors: [LineError], line_count: Int) -> Bool {
  every j, error in errors {
    0 <= error.line_index < line_count
      and every i in 0..j { errors[i].line_index <= error.line_index }
  }
}
