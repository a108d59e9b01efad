// These tests run the real main on a simulated machine.
import file_details
import server/scenarios {
  CommandResult, check_all_or_nothing, check_concurrent, main_host, read_file, read_file_bytes,
  remove_file, run_command, set_disk_fault, start_command, wait, write_file,
}
import sim
import unix { SignalKind }
import ./layout { DigitBits }
import ./profile { Nanoseconds, Timing }
import ./samples { small_board }

fn with_tool(scene: fn()) {
  saved = small_board().encode()
  scenarios.run(
    main,
    autostart: false,
    files: [("board", saved), ("in", "1pig2cow3cat4pig5cow")],
    scene,
  )
}

fn refusal(exit_code: Int, message: Str) -> CommandResult {
  CommandResult { exit_code, stderr: "scatter: {message}\n" }
}

test "measure saves a profile, which show prints alike" with scenarios {
  with_tool(() => {
    measured = run_command("measure new --record 1 --size 20")
    expect measured.exit_code == 0 and measured.stderr.ends_with("round 3 of 3\n")
    expect measured.stdout.contains("in one pass over 20 B")
    expect run_command("show new") == CommandResult { stdout: measured.stdout }
    expect profile.decode(read_file("new") else "").available_memory == 8 << 30
  })
}

test "show predicts speeds at another size" with scenarios {
  with_tool(() => {
    expect run_command("show board --size 1M")
      == CommandResult { stdout: report.speeds(small_board(), 1 << 18) }
  })
}

test "measure refuses before it starts" with scenarios {
  with_tool(() => {
    expect run_command("measure new --record 8 --size 7")
      == refusal(2, "--size has to hold from 1 to 4,294,967,295 records")
    expect run_command("measure new --record 8 --size 5G")
      == refusal(1, "measuring needs 10.0 GiB, and 8.0 GiB is available. Try a smaller --size")
    expect run_command("measure nowhere/new --record 8")
      == refusal(3, `"nowhere/new": no such file or folder`)
    expect run_command("measure new --record 0").exit_code == 2
    expect run_command("measure new --record 8 --size lots").exit_code == 2
    expect read_file("new") is none
  })
}

fn not_a_profile(name: Str) -> CommandResult {
  refusal(2, "\"{name}\" isn't a profile, so remove it or choose another name")
}

const two_passes = concat([
  `{"record_size": 8, "available_memory": 67108864, "record_counts": [0, 4], "timings": [`,
  `{"bits": 1, "method": "direct", "nanoseconds": [1000, 2000]}, `,
  `{"bits": 8, "method": "direct", "nanoseconds": [1000, 5000]}]}`,
  "\n",
])

test "measure leaves a file that isn't a profile alone" with scenarios {
  contents = each(
    copy "delta 4\nalpha 1\ngamma 3\nbravo 2\n".bytes,
    concat([`{"record_size": 8, "sensor": "porch"}`, "\n"]),
    copy two_passes[..100],
    two_passes.replace(`{"bits": 1, "method": "direct", "nanoseconds": [1000, 2000]}, `, ""),
    copy "\n".bytes,
  )
  with_tool(() => {
    write_file("mine", contents)
    expect run_command("measure mine --record 1 --size 2") == not_a_profile("mine")
    expect read_file_bytes("mine") == contents
    shown = run_command("show mine")
    expect shown.exit_code == 2 and shown.stderr.contains("isn't valid")
  })
}

test "records that measure has refused can still be planned for" with scenarios {
  with_tool(() => {
    write_file("records", "delta 4\nalpha 1\ngamma 3\nbravo 2\n")
    write_file("board.json", two_passes)
    expect run_command("measure records --record 8 --size 64K") == not_a_profile("records")
    expect run_command("plan board.json records --record 8 --key-bits 8").stdout == """
      Records: 4 x 8 B. Key: 8 bits. Memory: 12.0 MiB of 64.0 MiB.

      pass   key bits  buckets  method  predicted
      1           0-7      256  direct   0.005 ms
      total                              0.005 ms

      """
  })
}

fn unreadable(name: Str) -> CommandResult {
  refusal(2, "\"{name}\" can't be read (access is denied), so remove it or choose another name")
}

fn make_link(target: Path, at: Path) {
  main_host().run_function(() => file_details.make_symlink(target, at))
}

fn set_mode(path: Path, mode: u16) {
  main_host().run_function(() => file_details.chmod(path, mode))
}

// Any bytes, or a profile that may have been spoiled.
type Contents =
  | bytes(List<u8>)
  | cut_short(u8)
  | edited(at: u8, removed: u8, added: List<u8>)
  | padded(beyond_limit: i8)

fn Contents.written(self) -> List<u8> {
  match self {
    :bytes(bytes) => bytes
    :cut_short(lost) => two_passes.first_items(max(two_passes.size - lost, 0))
    :edited(at, removed, added) => {
      rest = two_passes.last_items(max(two_passes.size - at - removed, 0))
      concat([two_passes.first_items(at), added, rest])
    }
    :padded(beyond_limit) => {
      concat([two_passes, " ".repeat(profile.max_saved_size - two_passes.size + beyond_limit)])
    }
  }
}

test "measure replaces a file just if it's empty, or show accepts it" (
  contents: Contents,
  is_linked: Bool,
) with scenarios {
  with_tool(() => {
    bytes = contents.written()
    write_file("mine", bytes)
    make_link("mine", "link")
    names = file_names()
    name = if is_linked { "link" } else { "mine" }
    may_replace = bytes.is_empty() or run_command("show mine").exit_code == 0

    measured = run_command("measure {name} --record 1 --size 2")
    if may_replace {
      expect measured.exit_code == 0
      expect run_command("show mine") == CommandResult { stdout: measured.stdout }
    } else {
      expect measured == not_a_profile(name)
      expect read_file_bytes("mine") == bytes
    }

    expect file_names() == names
  })
}

test "measure refuses a file that it can't read, whatever that holds" with scenarios {
  contents = each("", "1pig2cow", small_board().encode())
  with_tool(() => {
    write_file("mine", contents)
    set_mode("mine", 0o200)
    expect run_command("measure mine --record 1 --size 2") == unreadable("mine")
    expect read_file("mine") == contents
  })
}

// The file comes before each of measure's file operations in turn. Nothing can guard the last two
// before it's replaced, which are a sync with nothing left to write, and the rename itself.
test "measure refuses a file that's put there while it runs" with scenarios {
  had_profile = each(false, true)
  (mode, refused) = each(
    (u16(0o644), not_a_profile("mine")),
    (u16(0o444), not_a_profile("mine")),
    (u16(0), unreadable("mine")),
  )
  with_tool(() => {
    names = file_names()
    var operation = 1, missed_at = List<Int>()
    loop {
      if had_profile { write_file("mine", two_passes) }
      (measured, was_saved) = sim.pause_at_file_operation(
        operation,
        1m,
        () => run_command("measure mine --record 1 --size 2"),
        _ => {
          is_saved = read_file_bytes("mine") is some(bytes) and bytes != two_passes
          write_file("mine", "1pig2cow")
          set_mode("mine", mode)
          is_saved
        },
      )

      if was_saved is none { break }
      if read_file("mine") != "1pig2cow" {
        missed_at.push(operation)
      } else if was_saved == false {
        expect missed_at.is_empty()
        expect measured.exit_code == 2 and measured.stdout == ""
        expect measured.stderr.ends_with(refused.stderr)
      }

      remove_file("mine")
      expect file_names() == names
      operation += 1
    }

    expect operation > 1 and missed_at.size <= 2
  })
}

test "whichever file operation fails, measure doesn't replace records" with scenarios {
  failing = each(0..20)
  with_tool(() => {
    names = file_names()
    main_host().edit_disk(disk => { disk.failing_calls = [failing] })
    expect run_command("measure in --record 1 --size 2").exit_code == 2
    main_host().edit_disk(disk => { disk.failing_calls = [] })
    expect read_file("in") == "1pig2cow3cat4pig5cow" and file_names() == names
  })
}

test "measure saves where nothing is lost, and again onto what it saved" with scenarios {
  name = each("new", "empty", "board", "dangling")
  with_tool(() => {
    write_file("empty", "")
    make_link("gone", "dangling")
    for record_size in [1, 600] {
      measured = run_command("measure {name} --record {record_size} --size {record_size}")
      expect measured.exit_code == 0
      expect run_command("show {name}") == CommandResult { stdout: measured.stdout }
    }
  })
}

test "measure onto what isn't a regular file" with scenarios {
  with_tool(() => {
    write_file("logs/monday", "alpha 1\n")
    main_host().run_function(() => file_details.make_pipe("pipe", 0o644))
    expect run_command("measure logs --record 8") == refusal(3, `"logs": it's a folder`)
    expect run_command("measure in/new --record 8") == refusal(3, `"in/new": it isn't a folder`)
    expect run_command("measure pipe --record 8")
      == refusal(3, `"pipe": it's a pipe, a socket or a device that can't be used here`)
    discarded = run_command("measure /dev/null --record 1 --size 2")
    expect discarded.exit_code == 0 and discarded.stdout.contains("in one pass over 2 B")
  })
}

test "a missing or damaged profile" with scenarios {
  with_tool(() => {
    expect run_command("show other") == refusal(2, `"other": no such file or folder`)
    write_file("other", small_board().encode().replace(`"bits": 1`, `"bits": 3`))
    expect run_command("show other")
      == refusal(2, "the profile isn't valid: a pass of one bit must be among the timings")

    write_file("other", small_board().encode().pad_end(profile.max_saved_size))
    expect run_command("show other").exit_code == 0
    write_file("other", small_board().encode().pad_end(profile.max_saved_size + 1))
    expect run_command("show other")
      == refusal(2, `the profile isn't valid: "other": it's too large`)
  })
}

const by_name = "--record 4 --key-offset 1 --key-bits 24 --big-endian"

test "plan prints the cheapest plan that fits" with scenarios {
  with_tool(() => {
    expect run_command("plan board in --record 4 --key-bits 7").stdout == """
      Records: 5 x 4 B. Key: 7 bits. Memory: 12.0 MiB of 1.0 GiB.

      pass   key bits  buckets  method       predicted
      1           0-0        2  direct        0.010 ms
      2           1-2        4  direct        0.011 ms
      3           3-6       16  staged 16 B   0.016 ms
      total                                   0.037 ms

      """

    // Sixteen buckets with staging take 320 bytes.
    just_enough = plan.program_memory + 2 * 20 + 320
    expect run_command("plan board in {by_name} --memory {just_enough}").stdout.contains("staged")
    tighter = run_command("plan board in {by_name} --memory {just_enough - 1}")
    expect tighter.exit_code == 0 and not tighter.stdout.contains("staged")
  })
}

test "jobs that can't be planned" with scenarios {
  with_tool(() => {
    expect run_command("plan board in {by_name} --memory 1M")
      == refusal(1, "no plan fits in 1.0 MiB. --memory 13M would be enough")
    expect run_command("plan board in --record 5 --key-bits 8")
      == refusal(2, "the profile was measured with records of 4 bytes, not 5")
    expect run_command("plan board gone {by_name}") == refusal(2, `"gone": no such file or folder`)
    expect run_command("plan board . {by_name}").exit_code == 2

    too_long = run_command("plan board in --record 4 --key-offset 1 --key-bits 25")
    expect too_long.exit_code == 2 and too_long.stderr.contains("past the end of the record")

    write_file("in", "1pig2c")
    expect run_command("plan board in {by_name}")
      == refusal(2, "the input's 6 bytes aren't whole records of 4")
  })
}

// Two copies of the first file's batch and a pass of one bit come to exactly 1 MiB.
test "the --memory that a refusal suggests is accepted" with scenarios {
  with_tool(() => {
    for (records, option) in [(131_071, "--memory 13M"), (131_072, "--memory 14M")] {
      main_host().run_function(() => io.open_to_write("in").resize(1024 * records * 4))
      expect run_command("plan board in {by_name} --memory 1M")
        == refusal(1, "no plan fits in 1.0 MiB. {option} would be enough")
      expect run_command("plan board in {by_name} {option}").exit_code == 0
    }
  })
}

const sorted_by_name = "3cat2cow5cow1pig4pig"

test "sort writes the same file whichever plan its memory allows" with scenarios {
  with_tool(() => {
    for scratch_size in [8, 16, 320] {
      memory = plan.program_memory + 2 * 20 + scratch_size
      sorted = run_command("sort board in out{scratch_size} {by_name} --memory {memory}")
      expect sorted.exit_code == 0 and sorted.stdout.contains("predicted    actual")
      expect read_file("out{scratch_size}") == sorted_by_name
    }

    expect read_file("in") == "1pig2cow3cat4pig5cow"
  })
}

// The least memory in which each batch has this many records.
fn batches_of(records: Int) -> Text { "--memory {plan.program_memory + 2 * 4 * records + 8}" }

test "sort writes the same file in any number of batches, and leaves nothing else" with scenarios {
  (records, count) = each((1, 5), (2, 3), (3, 2))
  output = each("out", "in")
  with_tool(() => {
    write_file("out", "old")
    names = file_names()
    sorted = run_command("sort board in {output} {by_name} {batches_of(records)}")
    expect sorted.exit_code == 0 and sorted.stderr == ""
    expect sorted.stdout.lines()[1].starts_with("Batches: {count} of up to {records} record")
    expect sorted.stdout.contains("%\n\nMerging and saving took ")
    expect read_file(output) == sorted_by_name and file_names() == names
  })
}

const ten_lines =
  "d 00001\na 00002\nd 00003\nb 00004\na 00005\n" + "c 00006\nb 00007\nd 00008\na 00009\nc 00010\n"

fn write_board(record_size: Int, counts: [RecordCount], rows: [(DigitBits, List<Nanoseconds>)]) {
  timings = rows.map(((bits, nanoseconds)) => Timing { bits, method: :direct, nanoseconds })
  board = Profile { record_size, available_memory: 64 << 20, record_counts: counts, timings }
  write_file("board", board.encode())
}

test "a job is only put in batches if it doesn't fit whole, though they'd be quicker"
    with scenarios {
  with_tool(() => {
    write_board(8, [0, 2, 8], [(1, [1000, 3000, 9000]), (4, [2000, 4000, 16_000])])
    write_file("in", ten_lines)
    job = "--record 8 --key-bits 4 --temp nowhere"
    expect run_command("plan board in {job} --memory 12583080").stdout == """
      Records: 10 x 8 B. Key: 4 bits. Memory: 12.0 MiB of 12.0 MiB.

      pass   key bits  buckets  method  predicted
      1           0-0        2  direct   0.011 ms
      2           1-1        2  direct   0.011 ms
      3           2-2        2  direct   0.011 ms
      4           3-3        2  direct   0.011 ms
      total                              0.045 ms

      """
    expect run_command("plan board in {job} --memory 12583079").stdout == """
      Records: 10 x 8 B. Key: 4 bits. Memory: 12.0 MiB of 12.0 MiB.
      Batches: 2 of up to 5 records. Temporary space: 80 B.

      pass   key bits  buckets  method  predicted
      1           0-3       16  direct   0.020 ms
      total                              0.020 ms

      """
    expect run_command("sort board in out {job} --memory 12583079")
      == no_temporary_space("nowhere", "no such file or folder")
    expect run_command("sort board in out --record 8 --key-bits 4 --memory 12582935")
      == refusal(1, "no plan fits in 12.0 MiB. --memory 13M would be enough")
    expect read_file("out") is none

    whole = run_command("sort board in out {job} --memory 12583080")
    expect whole.exit_code == 0 and not whole.stdout.contains("Merging")
  })
}

test "a short last batch has a prediction of its own" with scenarios {
  with_tool(() => {
    write_board(8, [0, 2, 4], [(2, [6000, 7000, 9000]), (1, [1000, 1000, 5000])])
    write_file("in", ten_lines)
    expect run_command("plan board in --record 8 --key-bits 2 --memory 12582992").stdout == """
      Records: 10 x 8 B. Key: 2 bits. Memory: 12.0 MiB of 12.0 MiB.
      Batches: 3 of up to 4 records. Temporary space: 80 B.

      pass   key bits  buckets  method  predicted
      1           0-0        2  direct   0.011 ms
      2           1-1        2  direct   0.011 ms
      total                              0.022 ms

      """
  })
}

test "a job may have 1,024 batches, and no more" with scenarios {
  with_tool(() => {
    write_board(1, [0, 1], [(1, [1000, 2000])])
    command = "plan board in --record 1 --key-bits 1 --memory 12582922"
    write_file("in", "ab".repeat(512))
    expect run_command(command).stdout == """
      Records: 1,024 x 1 B. Key: 1 bit. Memory: 12.0 MiB of 12.0 MiB.
      Batches: 1,024 of up to 1 record. Temporary space: 1.0 KiB.

      pass   key bits  buckets  method  predicted
      1           0-0        2  direct   2.048 ms
      total                              2.048 ms

      """
    write_file("in", "ab".repeat(512) + "a")
    expect run_command(command)
      == refusal(1, "no plan fits in 12.0 MiB. --memory 13M would be enough")
  })
}

test "a pass has nothing to move only if every batch skipped it" with scenarios {
  (input, is_marked) =
    each(("0...1...0...1...", true), ("1...0...0...1...", false), ("0...1...1...0...", false))
  with_tool(() => {
    write_file("in", input)
    sorted = run_command("sort board in out --record 4 --key-bits 1 {batches_of(2)}")
    expect sorted.stdout.contains("nothing to move") == is_marked
    expect read_file("out") == "0...0...1...1..."
  })
}

fn no_temporary_space(folder: Str, reason: Str) -> CommandResult {
  refusal(3, "can't keep temporary data in \"{folder}\": {reason}")
}

test "a temporary folder that can't be used is named" with scenarios {
  (folder, reason) = each(("in", "it isn't a folder"), ("locked", "access is denied"))
  with_tool(() => {
    write_file("locked/mine", "")
    set_mode("locked", 0o555)
    names = file_names()
    expect run_command("sort board in out {by_name} {batches_of(2)} --temp {folder}")
      == no_temporary_space(folder, reason)
    expect file_names() == names
  })
}

test "a full disk shows which folder has the batches, and the old output stays" with scenarios {
  (operands, folder) =
    each(("far/out", "far"), ("link", "far"), ("/dev/null", "."), ("far/out --temp /tmp", "/tmp"))
  with_tool(() => {
    write_file("far/out", "old")
    make_link("far/out", "link")
    names = file_names()
    main_host().edit_disk(disk => { disk.free_bytes = 19 })
    expect run_command("sort board in {operands} {by_name} {batches_of(2)}")
      == no_temporary_space(folder, "the disk is full")
    expect read_file("far/out") == "old" and file_names() == names
  })
}

test "the batches need just the input's size, and give it back" with scenarios {
  with_tool(() => {
    main_host().edit_disk(disk => { disk.free_bytes = 20 })
    for records in 1..=3 {
      expect run_command("sort board in /dev/null {by_name} {batches_of(records)}").exit_code == 0
    }
  })
}

test "the batches don't harm a file that has the name they're kept beside" with scenarios {
  operands = each("/dev/null", "out --temp .")
  with_tool(() => {
    write_file("scatter.batches", "mine")
    set_mode("scatter.batches", 0o444)
    expect run_command("sort board in {operands} {by_name} {batches_of(2)}").exit_code == 0
    expect read_file("scatter.batches") == "mine"
  })
}

test "a key is little-endian and at the start, unless the options say otherwise" with scenarios {
  with_tool(() => {
    write_file("in", "ab1.ba2.ab0.")
    expect run_command("sort board in out --record 4 --key-bits 16").exit_code == 0
    expect read_file("out") == "ba2.ab1.ab0."
  })
}

const four_lines = "delta 4\nalpha 1\ngamma 3\nbravo 2\n"

fn write_board_for_lines() {
  write_board(
    8,
    [0, 2, 8],
    [(1, [1000, 3000, 9000]), (4, [2000, 4000, 16_000]), (8, [3000, 7000, 19_000])],
  )
}

test "--descending puts the highest key first" with scenarios {
  with_tool(() => {
    write_board_for_lines()
    write_file("in", four_lines)
    command = "sort board in out --record 8 --key-bits 8 --descending"
    expect run_command(command).exit_code == 0
    expect read_file("out") == "gamma 3\ndelta 4\nbravo 2\nalpha 1\n"
    expect run_command("{command} --key-offset 6").exit_code == 0
    expect read_file("out") == "delta 4\ngamma 3\nbravo 2\nalpha 1\n"
  })
}

test "--descending keeps equal keys in their order, whole, in batches and onto the input"
    with scenarios {
  input = each("1pig2cow3cat4pig5cow", sorted_by_name)
  memory = each("", batches_of(1), batches_of(2), batches_of(3))
  output = each("out", "in")
  with_tool(() => {
    write_file("in", input)
    expect run_command("sort board in {output} {by_name} --descending {memory}").exit_code == 0
    expect read_file(output) == "1pig4pig2cow5cow3cat"
  })
}

test "a descending plan says so after the key's size" with scenarios {
  with_tool(() => {
    write_board_for_lines()
    write_file("in", four_lines)
    job = "--record 8 --key-bits 8 --descending"
    expect run_command("plan board in {job}").stdout == """
      Records: 4 x 8 B. Key: 8 bits, descending. Memory: 12.0 MiB of 64.0 MiB.

      pass   key bits  buckets  method  predicted
      1           0-7      256  direct   0.011 ms
      total                              0.011 ms

      """
    expect run_command("plan board in {job} --memory 12582975").stdout == """
      Records: 4 x 8 B. Key: 8 bits, descending. Memory: 12.0 MiB of 12.0 MiB.
      Batches: 2 of up to 2 records. Temporary space: 32 B.

      pass   key bits  buckets  method  predicted
      1           0-0        2  direct   0.006 ms
      2           1-1        2  direct   0.006 ms
      3           2-2        2  direct   0.006 ms
      4           3-3        2  direct   0.006 ms
      5           4-4        2  direct   0.006 ms
      6           5-5        2  direct   0.006 ms
      7           6-6        2  direct   0.006 ms
      8           7-7        2  direct   0.006 ms
      total                              0.048 ms

      """
    expect run_command("sort board in out {job} --memory 12M")
      == refusal(1, "no plan fits in 12.0 MiB. --memory 13M would be enough")
  })
}

// These go from a refusal, through each number of batches, to staged passes over the whole file.
test "--descending changes nothing else in a plan or a refusal" with scenarios {
  memory = plan.program_memory + each(15, 16, 24, 32, 48, 56, 360)
  with_tool(() => {
    command = "plan board in {by_name} --memory {memory}"
    ascending = run_command(command)
    stdout = ascending.stdout.replace("24 bits.", "24 bits, descending.")
    expect run_command("{command} --descending") == CommandResult { ..ascending, stdout }
  })
}

test "a file that's in descending order already has nothing to move" with scenarios {
  with_tool(() => {
    write_board_for_lines()
    log = "rain 31\nwind 29\nsnow 20\nhail 07\n"
    write_file("in", log)
    job = "--descending --record 8 --key-offset 5 --big-endian"
    expect run_command("sort board in out {job} --key-bits 16").stdout == """
      Records: 4 x 8 B. Key: 16 bits, descending. Memory: 12.0 MiB of 64.0 MiB.

      pass   key bits  buckets  method  predicted    actual  difference
      1           0-7      256  direct   0.011 ms  0.000 ms       -100%  nothing to move
      2          8-15      256  direct   0.011 ms  0.000 ms       -100%  nothing to move
      total                              0.022 ms  0.000 ms       -100%

      """
    expect run_command("sort board out out {job} --key-bits 12").stdout == """
      Records: 4 x 8 B. Key: 12 bits, descending. Memory: 12.0 MiB of 64.0 MiB.

      pass   key bits  buckets  method  predicted    actual  difference
      1           0-3       16  direct   0.008 ms  0.000 ms       -100%  nothing to move
      2          4-11      256  direct   0.011 ms  0.000 ms       -100%  nothing to move
      total                              0.019 ms  0.000 ms       -100%

      """
    expect read_file("out") == log
  })
}

test "a descending sort ignores the bits above its key" with scenarios {
  with_tool(() => {
    write_board_for_lines()
    write_file("in", "a first\nb after\n")
    expect run_command("sort board in out --record 8 --key-bits 1 --descending").stdout == """
      Records: 2 x 8 B. Key: 1 bit, descending. Memory: 12.0 MiB of 64.0 MiB.

      pass   key bits  buckets  method  predicted    actual  difference
      1           0-0        2  direct   0.003 ms  0.000 ms       -100%  nothing to move
      total                              0.003 ms  0.000 ms       -100%

      """
    expect read_file("out") == "a first\nb after\n"
  })
}

test "an empty file is in descending order" with scenarios {
  with_tool(() => {
    write_board_for_lines()
    write_file("in", "")
    expect run_command("sort board in out --record 8 --key-bits 8 --descending").stdout == """
      Records: 0 x 8 B. Key: 8 bits, descending. Memory: 12.0 MiB of 64.0 MiB.

      pass   key bits  buckets  method  predicted    actual  difference
      1           0-7      256  direct   0.003 ms  0.000 ms       -100%  nothing to move
      total                              0.003 ms  0.000 ms       -100%

      """
    expect read_file("out") == ""
  })
}

test "plan and sort describe --descending, which takes no value" with scenarios {
  command = each("plan board in", "sort board in out")
  with_tool(() => {
    expect run_command("{command} --help").stdout.contains("--descending        put the highest")
    expect run_command("{command} {by_name} --descending=yes").exit_code == 2
  })
}

test "measure and show don't know --descending" with scenarios {
  command = each("measure new --record 8", "show board")
  with_tool(() => {
    refused = run_command("{command} --descending")
    expect refused.exit_code == 2 and refused.stdout == ""
    expect refused.stderr.contains("unknown option")
  })
}

// The file is read in two stretches. Within each, every key is the same.
test "sort sees the keys on both sides of a seam" with scenarios {
  with_tool(() => {
    (high, low) = ("2...".repeat(1 << 17), "1...".repeat(3))
    write_file("in", high + low)
    expect run_command("sort board in out --record 4 --key-bits 2").exit_code == 0
    expect read_file("out") == low + high
    expect run_command("sort board out out --record 4 --key-bits 2 --descending").exit_code == 0
    expect read_file("out") == high + low
  })
}

test "an empty file sorts to an empty file" with scenarios {
  with_tool(() => {
    write_file("in", "")
    expect run_command("sort board in out {by_name}").exit_code == 0
    expect read_file("out") == ""
  })
}

test "a sort that's refused writes nothing" with scenarios {
  with_tool(() => {
    expect run_command("sort board in board {by_name}")
      == refusal(2, "the output would replace the profile")
    expect run_command("sort board in nowhere/out {by_name}")
      == refusal(3, `"nowhere/out": no such file or folder`)
    expect run_command("sort board in out {by_name} --memory 1M").exit_code == 1
    expect read_file("out") is none and read_file("board") == small_board().encode()
  })
}

test "whatever fails, a file that's sorted onto itself is the old one or the new one"
    with scenarios {
  memory = each("", batches_of(2))
  with_tool(() => { check_all_or_nothing("sort board in in {by_name} {memory}") })
}

test "a record that's added while a file is sorted onto itself isn't lost" with scenarios {
  with_tool(() => {
    set_disk_fault(:slow(1s))
    sort = start_command("sort board in in {by_name}")
    wait(500ms)
    write_file("in", "1pig2cow3cat4pig5cow6ant")
    exit_code = sort.wait_for_exit(1m)
    expect read_file("in") == "1pig2cow3cat4pig5cow6ant"
    expect exit_code == 3 and sort.stderr().contains("has changed since it was read")
  })
}

// The change comes before each of the sort's file operations in turn. Nothing can guard the last
// two before the file is replaced, which are a sync with nothing left to write, and the rename
// itself.
test "a sort onto its input doesn't undo another program's change" with scenarios {
  (changed, its_sort) = each(
    ("1pig2cow3cat4pig5cow6ant", "6ant3cat2cow5cow1pig4pig"),
    ("1pig2cow", "2cow1pig"),
    ("1yak2cow3cat4pig5cow", "3cat2cow5cow4pig1yak"),
  )
  is_new_file = each(false, true)
  memory = each("", batches_of(2))
  with_tool(() => {
    var operation = 1, undone_at = List<Int>()
    loop {
      write_file("in", "1pig2cow3cat4pig5cow")
      (_, change) = sim.pause_at_file_operation(
        operation,
        1m,
        () => run_command("sort board in in {by_name} {memory}"),
        _ => {
          wait(1s)
          if is_new_file { remove_file("in") }
          write_file("in", changed)
        },
      )

      if change is none { break }
      if read_file("in") != changed and read_file("in") != its_sort { undone_at.push(operation) }
      operation += 1
    }

    expect operation > 1 and undone_at.size <= 2
  })
}

test "two sorts at once act as if one ran after the other" with scenarios {
  with_tool(() => {
    check_concurrent("sort board in out {by_name}", "sort board in out --record 4 --key-bits 8")
  })
}

test "two sorts can keep their batches in one folder at once" with scenarios {
  options = each(batches_of(3), "{batches_of(3)} --temp /tmp")
  other = each("out", "other")
  with_tool(() => {
    check_concurrent(
      "sort board in out {by_name} {options}",
      "sort board in {other} --record 4 --key-bits 8 {options}",
    )
  })
}

// The change comes before each of the sort's file operations in turn, and alters every batch.
test "a change between batches never gives a mix of the old file and the new" with scenarios {
  with_tool(() => {
    var operation = 1, outputs = List<Text>()
    loop {
      write_file("in", "1pig2cow3cat4pig5cow")
      write_file("out", "old")
      (sorted, change) = sim.pause_at_file_operation(
        operation,
        1m,
        () => run_command("sort board in out {by_name} {batches_of(2)}"),
        _ => {
          wait(1s)
          write_file("in", "1yak2cow3ant4pig5bee")
        },
      )

      if change is none { break }
      if read_file("out") == "old" {
        expect sorted == refusal(2, `"in": it has changed since it was read`)
      } else {
        expect sorted.exit_code == 0
      }

      outputs.push(read_file("out") else "missing")
      operation += 1
    }

    outputs.dedup()
    expect outputs == ["3ant5bee2cow4pig1yak", "old", sorted_by_name]
  })
}

test "whichever file operation fails, batches give the right output or the old one" with scenarios {
  command = "sort board in out {by_name} {batches_of(2)}"
  with_tool(() => {
    write_file("out", "old")
    names = file_names()
    var temporary_failures = 0
    for failing in 0..80 {
      write_file("out", "old")
      main_host().edit_disk(disk => { disk.failing_calls = [failing] })
      sorted = run_command(command)
      main_host().edit_disk(disk => { disk.failing_calls = [] })
      if sorted.exit_code == 0 {
        expect read_file("out") == sorted_by_name and file_names() == names
      } else if read_file("out") != "old" {
        // A save can still fail to sync the folder, once the output has been replaced.
        expect read_file("out") == sorted_by_name
        expect sorted == refusal(3, `"out": the system reported an error`)
      }

      if sorted.stderr.contains("temporary data") {
        expect sorted == no_temporary_space(".", "the system reported an error")
        expect file_names().all(name => names.has(name) or read_file(name) == "")
        temporary_failures += 1
      }

      // If the disk failed just as a hidden file was to be removed, the next run removes it.
      expect run_command(command).exit_code == 0 and file_names() == names
    }

    expect temporary_failures > 0
  })
}

test "two measures at once accept each other's profiles" with scenarios {
  with_tool(() => {
    check_concurrent("measure new --record 1 --size 2", "measure new --record 1 --size 3")
  })
}

test "whatever fails, the profile is the old one or the new one" with scenarios {
  with_tool(() => check_all_or_nothing("measure board --record 1 --size 2", reads: ["show board"]))
}

fn file_names() -> List<Text> { main_host().run_function(() => io.list_names(".")) }

// The signal comes before each of the command's file operations in turn.
test "an interrupted command ends by its signal, and leaves only whole files" with scenarios {
  (command, original) = each(
    ("sort board in out {by_name}", "1pig2cow"),
    ("sort board out out {by_name}", "1pig2cow"),
    ("sort board in out {by_name} {batches_of(2)}", "1pig2cow"),
    ("sort board out out {by_name} {batches_of(1)} --temp .", "1pig2cow"),
    ("measure out --record 1 --size 2", small_board().encode()),
  )
  signal = each(SignalKind.int, :term, :hup)
  with_tool(() => {
    write_file("out", original)
    names = file_names()
    expect run_command(command).exit_code == 0
    finished = read_file("out")

    var operation = 1
    loop {
      write_file("out", original)
      process = start_command(command)
      (exit_code, sent) = sim.pause_at_file_operation(
        operation,
        1m,
        () => process.wait_for_exit(1m),
        _ => process.signal(signal),
      )

      if sent is none { break }
      expect file_names() == names
      expect read_file("out") == original or read_file("out") == finished
      expect exit_code == Int(signal.exit_code())
      operation += 1
    }

    expect operation > 1
  })
}

test "a reader that goes away ends the tool with 141" with scenarios {
  with_tool(() => {
    process = start_command("show board")
    process.close_output()
    expect process.wait_for_exit(1m) == 141
  })
}

test "an input with more records than a cursor can count is refused" {
  expect records_in_input(2 * max_records, 2) == max_records
  expect records_in_input(2 * max_records + 2, 2) fails :bad_input(_)
}
