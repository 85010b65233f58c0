// Whatever fails, the table is whole, and what was typed can be found.
import io
import server/scenarios { read_file, read_file_bytes, run_command, write_file }
import /src/main {
  appending_editor, close_editor, cut_at_draft, draft_name, draft_text, editor_text, example_table,
  not_saved, outcome, start_edit, table_is, typed_line, with_tool,
}

// True if the message has the typed line, or names a file that does.
fn leads_to_typed_line(message: Str) -> Bool {
  message.contains(typed_line) or message.words().any(word => {
    word.contains("drafts/")
      and read_file(word.trim_suffix(":")) is some(draft)
      and draft.ends_with(typed_line)
  })
}

// ## The editor fails, or the engineer gives up

test "emptying the text, or quitting with a failure, leaves the table alone" with scenarios {
  with_tool(() => {
    emptied = start_edit()
    close_editor(" \n")
    expect outcome(emptied) == not_saved("the text was emptied")

    failed = start_edit()
    close_editor(editor_text(), exit_code: 3)
    expect outcome(failed) == not_saved("the editor exited with 3")
    expect table_is(example_table)
  })
}

test "emptying the text in a later round keeps what was typed before" with scenarios {
  with_tool(() => {
    tool = start_edit()
    close_editor("SLEEP\n")
    close_editor(editor_text().replace("\nSLEEP\n", "\n"))  // Only the marks are left.
    expect draft_text(tool, "the text was emptied") == "SLEEP\n"
  })
}

test "typed text is kept when the editor fails, in that round or a later one" with scenarios {
  with_tool(() => {
    first = start_edit()
    close_editor("DISPON\n", exit_code: 1)
    expect draft_text(first, "the editor exited with 1") == "DISPON\n"

    second = start_edit()
    close_editor("SLEEP\n")
    close_editor(editor_text(), exit_code: 1)
    expect draft_text(second, "the editor exited with 1") == "SLEEP\n"
    expect table_is(example_table)
  })
}

test "an editor that fails as it writes doesn't cost the text of the round before" with scenarios {
  written = each("", "SLE")
  with_tool(() => {
    tool = start_edit()
    close_editor("SLEEP\n{typed_line}")
    close_editor(written, exit_code: 1)
    ended = outcome(tool)
    expect ended.exit_code == 1 and leads_to_typed_line(ended.stderr)
    named = cut_at_draft(ended).1 else ""
    expect read_file(named.cut_text(", and the version before it in ").0) == written
    expect table_is(example_table)
  })
}

// ## The disk fails, or the power does

test "whatever fails, the table is the old one or the new one" with scenarios {
  with_tool(
    editor: appending_editor,
    () => scenarios.check_all_or_nothing("edit panel.bin", reads: ["show panel.bin"]),
  )
}

test "whatever fails as a draft is saved, the table is the old one or the new one" with scenarios {
  with_tool(() => {
    write_file("draft.txt", "0x13\n")
    scenarios.check_all_or_nothing("edit panel.bin --from draft.txt", reads: ["show panel.bin"])
  })
}

// Adds a line, and says so if it could.
fn typing_editor(_program: Str) -> u8 {
  file = Env.get("APP_FILE") else panic("`user` passes the file in this variable")
  io.save("{file}", "{io.read_text("{file}")}{typed_line}", durable: false) catch _ { return 1 }
  io.print_error("the editor saved")
  0
}

const most_disk_calls = 130

fn fail_disk_calls(gaps: [Int]) {
  scenarios.main_host().edit_disk((edit disk) => disk.failing_calls = gaps)
}

test "wherever the disk fails, typed text is saved or the engineer is told where it is"
    with scenarios {
  command = each("edit panel.bin", "new other.bin")
  working_calls = each(0..=most_disk_calls)
  later_failures = each(0, most_disk_calls)  // The disk fails once, or from then on.
  with_tool(editor: typing_editor, () => {
    // `simulate` would also break standard error, and then the text has nowhere left to go.
    fail_disk_calls([working_calls] + List.filled(later_failures, 0))
    ended = run_command("{command} -c panel.txt")
    fail_disk_calls([])

    if working_calls == most_disk_calls { expect ended.exit_code == 0 }  // So no call was left out.
    if ended.exit_code == 0 {
      expect run_command("show {command.cut(' ').1 else ""} -c panel.txt").stdout
        .ends_with(typed_line)
    } else if ended.stderr.contains("the editor saved") {
      expect ended.exit_code == 1 and leads_to_typed_line(ended.stderr)
    } else {
      expect table_is(example_table) and read_file_bytes("other.bin") is none
    }
  })
}

test "typed text is printed if the disk has no room for it either" with scenarios {
  with_tool(() => {
    tool = start_edit()
    close_editor("DISPON  # typed\n")
    scenarios.set_disk_fault(:full)
    ended = outcome(tool)
    expect ended.exit_code == 1 and ended.stderr.contains("so here it is:\nDISPON  # typed\n")
    expect table_is(example_table)
  })
}

test "a draft outlasts a power cut" with scenarios {
  with_tool(() => {
    tool = start_edit()
    close_editor("SLEEP\n")
    close_editor(editor_text())
    draft = draft_name(tool, "the editor closed with the errors untouched")
    scenarios.power_loss()
    expect read_file(draft) == "SLEEP\n"
  })
}
