// Someone else changes the table while a command is at work on it.
import server/scenarios { read_file, run_command, start_command, write_file }
import /src/codec/init_table
import /src/dictionary/dictionary { Dictionary }
import /src/listing/disassembler
import /src/listing/editor_help { help }
import /src/main {
  all_files, appending_editor, close_editor, draft_name, draft_text, editor_file, editor_text,
  not_saved, outcome, run_with_dictionary, start_edit, table_is, typed_line, with_tool,
}

// ## While the editor is open

const merge_line =
  "!! The table changed while you were editing it. Merge that change, and then delete this line.\n"

fn changed_meanwhile(table_file: Str) -> Text { "{table_file} changed while you were editing it" }

test "a change made while the editor is open isn't overwritten" with scenarios {
  with_tool(() => {
    tool = start_edit()
    _ = editor_file()
    write_file("panel.bin", [0xfe, 0x02])
    close_editor("DISPON\n")
    expect draft_text(tool, changed_meanwhile("panel.bin")) == "{merge_line}DISPON\n"
    expect table_is([0xfe, 0x02])
  })
}

test "a table that changed while the editor was open isn't called unchanged" with scenarios {
  with_tool(() => {
    tool = start_command("edit panel.bin -c panel.txt")
    commented = "{editor_text()}# checked on the bench\n"
    write_file("panel.bin", [0xfe, 0x02])
    close_editor(commented)
    expect draft_text(tool, changed_meanwhile("panel.bin")) == merge_line + commented
    expect table_is([0xfe, 0x02]) and read_file("panel.txt") is none
  })
}

test "a table that was removed while the editor was open isn't called unchanged" with scenarios {
  with_tool(() => {
    tool = start_edit()
    text = editor_text()
    scenarios.remove_file("panel.bin")
    close_editor(text)
    expect outcome(tool) == not_saved(changed_meanwhile("panel.bin"))
  })
}

test "a new table's missing folder isn't taken for a change" with scenarios {
  with_tool(() => {
    tool = start_command("new none/t.bin")
    close_editor("0x11\n")
    expect draft_text(tool, "none/t.bin: no such file or folder") == "0x11\n"
  })
}

// ## The draft has to be merged

test "resuming a draft doesn't undo the change that it was refused for" with scenarios {
  with_tool(() => {
    tool = start_edit()
    mine = "{editor_text()}NORON\n"
    write_file("theirs.txt", "{editor_text()}0x21\n")
    expect run_with_dictionary("edit panel.bin --from theirs.txt").exit_code == 0
    close_editor(mine)

    draft = draft_name(tool, changed_meanwhile("panel.bin"))
    expect run_with_dictionary("edit panel.bin --from {draft}").exit_code == 1
    expect run_command("show panel.bin").stdout.ends_with("0x29\n0x21\n")
  })
}

// What someone else does to work/t.bin while the editor is open.
type Meanwhile = created | rewritten | removed | removed_with_folder | replaced_by_folder

fn do_meanwhile(event: Meanwhile) {
  scenarios.remove_file("work/t.bin")
  match event {
    :created | :rewritten => write_file("work/t.bin", init_table.encode([:command(0x21, [])]))
    :removed => {}
    :removed_with_folder =>
      scenarios.main_host().edit_disk((edit disk) => { _ = disk.folders.swap_remove("work") })
    :replaced_by_folder => write_file("work/t.bin/inner", "")
  }
}

test "however the table changes meanwhile, the draft has the whole text, and has to be merged" (
  added: List<init_table.Entry>,
  had_errors: Bool,
) with scenarios {
  event = each(Meanwhile.all)
  listed = disassembler.disassemble([:command(0x11, [])] + added, Dictionary.new())
  mine = "{help}{listed}# mine\n"
  with_tool(() => {
    write_file("work/t.bin", init_table.encode([:command(0x11, [])]))
    if event is :created { scenarios.remove_file("work/t.bin") }
    tool = start_command("{if event is :created { "new" } else { "edit" }} work/t.bin -c t.txt")
    if had_errors { close_editor("OOPS\n") }
    _ = editor_file()
    do_meanwhile(event)
    close_editor(mine)

    draft = draft_name(tool, changed_meanwhile("work/t.bin"))
    (first_line, rest) = (read_file(draft) else "").cut('\n')
    expect rest == mine
    expect first_line.starts_with("!! The table changed")
      and first_line.contains("Merge")
      and first_line.contains("delete this line")

    before = all_files()
    refused = run_command("{each("edit panel.bin", "new other.bin")} --from {draft}")
    expect refused.exit_code == 1 and refused.stderr.starts_with("{draft}:1: {first_line}\n")
    expect all_files() == before

    write_file(draft, mine)
    expect run_command("edit panel.bin --from {draft}").stdout == "saved panel.bin\n"
  })
}

test "a refused text that has to be printed has the same first line as its draft" with scenarios {
  with_tool(() => {
    tool = start_edit()
    _ = editor_file()
    write_file("panel.bin", [0xfe, 0x02])
    close_editor(typed_line)
    scenarios.main_host().edit_disk((edit disk) => disk.free_bytes = 0)
    expect outcome(tool).stderr.contains("so here it is:\n{merge_line}{typed_line}")
  })
}

// ## Two commands at once

test "two commands at once act as if one ran after the other" with scenarios {
  second = each("edit panel.bin", "show panel.bin")
  with_tool(editor: appending_editor, () => {
    scenarios.check_concurrent("edit panel.bin", second, reads: ["show panel.bin"], busy: [
      "changed while",
    ])
  })
}

test "two drafts at once act as if one was saved after the other" with scenarios {
  with_tool(() => {
    write_file("one.txt", "0x13\n")
    write_file("two.txt", "0x29\n")
    scenarios.check_concurrent(
      "edit panel.bin --from one.txt",
      "edit panel.bin --from two.txt",
      reads: ["show panel.bin"],
      busy: ["changed while"],
    )
  })
}
