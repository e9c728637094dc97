// Reading a past revision with `--at`.
import server/scenarios { CommandResult, run_command }
import ../main { amend, chain, failure, large_rework, listing, shown_at, with_register }

test "a past revision is shown just as it was" with scenarios {
  with_register([chain], () => {
    commands = ["net show", "net site Hill", "net site Farm"]
    var answers: List<List<CommandResult>> = [commands.map(command => run_command(command))]
    for text in [large_rework(), "remove-site Hill", "flip Mill low"] {
      expect amend(text).exit_code == 0
      answers.push(commands.map(command => run_command(command)))
    }

    for index, then in answers {
      expect commands.map(command => run_command("{command} --at {index + 1}")) == then
    }

    expect shown_at(0) == CommandResult { stdout: listing(0, "") }
    expect run_command("net site Hill --at 0") == failure(2, "there's no site Hill")
  })
}

test "a revision has to be in digits, and not in the future" with scenarios {
  with_register([chain], () => {
    command = each("net show --at", "net site Hill --at")
    expect run_command("{command} 01") == run_command("{command} 1")
    for future in ["2", "9223372036854775807", "18446744073709551617"] {
      expect run_command("{command} 0{future}")
        == failure(2, "there's no revision {future}; the latest is 1")
    }

    for word in ["''", "+1", "-1", "1.0", "latest", "１"] {
      result = run_command("{command} {word}")
      expect result.exit_code == 2 and result.stderr.contains("in digits")
    }
  })
}
