// The help at the top of the editor's text.

pub module

pub type CommentLines = Text
  where it.lines().all(line => line.starts_with("#") and not line.has('\r'))

// Older drafts have these lines too, and they're only left out of a comments file if they still
// match, so add a line rather than reword one.
pub const help: CommentLines = """
  # One entry to a line: a command's name or code and its payload in hex, or `delay 120 ms`.
  # The [fields] are decoded from the hex, so edit the hex. Lengths, escapes and the
  # checksum are worked out for you. To give up and leave the table alone, delete every line.
  # You can also set a field, after any hex and before any [fields]: `MADCTL 68 order=RGB`.
  # A table has no room for your comments, so they're only kept if you run with --comments FILE.

  """
