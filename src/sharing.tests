// A driver whose folder is opened, copied or changed by someone else.
import server/scenarios {
  CommandResult, HostProcess, becomes_true, main_host, run_command, start_command,
}
import ./main

with scenarios

fn commit_of(id: Int) -> Text { "begin\nput {id} BIO-{id} Moss\ncommit\n" }

// Gives a running driver more input, and waits for its answers.
fn type_and_expect(driver: HostProcess, input: Str, answers: Str) {
  expected = driver.stdout() + answers
  driver.type_text(input)
  expect becomes_true(1s, () => driver.stdout() == expected)
}

const in_use = CommandResult { exit_code: 5, stderr: "folder in use\n" }

test "a second driver is refused until the first has been killed" {
  scenarios.run(main.main, autostart: false, () => {
    first = start_command("d")
    type_and_expect(first, commit_of(1), "ok\nok\nok 1\n")
    expect run_command("d", input: "list\n") == in_use
    type_and_expect(first, commit_of(2), "ok\nok\nok 2\n")

    first.signal(:kill)
    _ = first.wait_for_exit(1s)
    expect run_command("d", input: "list\n")
      == CommandResult { stdout: "BIO-1 1\nBIO-2 2\nend 2\n" }
  })
}

test "two drivers that commit at the same moment lose nothing, whether the folder is new or not" {
  is_new = each(false, true)
  scenarios.run(main.main, autostart: false, () => {
    if not is_new { expect run_command("d", input: commit_of(3)).exit_code == 0 }
    scenarios.check_concurrent(
      "d",
      "d",
      busy: ["folder in use"],
      first_input: commit_of(1) + "checkpoint\n",
      second_input: commit_of(2),
    )
  })
}
