// These tests run the real main on a simulated machine.
import server/scenarios { CommandResult, run_command, write_file }

const example_table: [u8] = embed "../example/panel.bin"
const example_dictionary: [u8] = embed "../example/panel.dict"

fn with_tool(scene: fn()) {
  files: [(Str, [u8])] = [("panel.bin", example_table), ("panel.dict", example_dictionary)]
  scenarios.run(main, autostart: false, files: files, scene)
}

fn refusal(message: Str) -> CommandResult {
  CommandResult { exit_code: 2, stderr: "init-table: {message}\n" }
}

test "show prints a line for each entry, with names and fields" with scenarios {
  expected = """
    SWRESET
    delay     150 ms
    SLPOUT
    delay     120 ms
    COLMOD    55  [pixel=16-bit]
    MADCTL    08  [flip_y=0 flip_x=0 swap_xy=0 order=BGR]
    CASET     00 00 01 3f  [start=0 end=319]
    0xb1      01 2c 2d
    WRDISBV   ff  [brightness=255]
    DISPON

    """
  with_tool(() => {
    expect run_command("show panel.bin -d panel.dict") == CommandResult { stdout: expected }
    expect run_command("show panel.bin").stdout.starts_with("0x01\ndelay     150 ms\n0x11\n")
  })
}

test "a missing or damaged file is refused" with scenarios {
  with_tool(() => {
    write_file("bad.bin", [0xfe, 0x03])
    write_file("bad.dict", "command 0x11 A\ncommand 0x11 B\n")
    expect run_command("show none.bin") == refusal("none.bin: no such file or folder")
    expect run_command("show panel.bin -d none") == refusal("none: no such file or folder")
    expect run_command("show panel.bin -d bad.dict")
      == refusal("bad.dict:2: 0x11 is already named A")
    expect run_command("show bad.bin") == refusal(
      "bad.bin isn't a valid table: at offset 1, the checksum is 03, but the bytes call for 02"
    )
  })
}
