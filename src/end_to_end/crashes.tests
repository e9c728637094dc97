// Crashes, power cuts, and disks that fail or fill up.
import server/scenarios {
  CommandResult, check_all_or_nothing, power_loss, run_command, set_disk_fault,
}
import ../main {
  amend, chain, large_rework, listing, log_files, old_and_new, rework, shown, shown_at,
  with_register,
}

test "whatever fails, an amendment happens whole or not at all" with scenarios {
  with_register([chain], () => check_all_or_nothing("net amend", input: rework, reads: old_and_new))
}

test "whatever fails during a checkpoint, nothing is lost" with scenarios {
  with_register(
    [chain],
    () => check_all_or_nothing("net amend", input: large_rework(), reads: old_and_new),
  )
}

test "whatever fails, a history that has begun is kept" with scenarios {
  with_register([chain], () => {
    expect amend("move-channel h2 c1").exit_code == 0
    check_all_or_nothing("net amend", input: rework, reads: old_and_new)
  })
}

test "what a failed amendment left never gets into the history" with scenarios {
  with_register([chain], () => {
    simulate(() => { _ = amend(rework) })
    before = shown()
    expect amend("add-site New low").exit_code == 0

    power_loss()
    expect shown_at(1).stdout == listing(1, chain)
    expect shown_at(if before.starts_with("# revision 2\n") { 2 } else { 1 }).stdout == before
  })
}

test "a checkpoint replaces the records before it" with scenarios {
  with_register([chain], () => {
    expect log_files().any(file => file.contains("h1"))
    expect amend(large_rework()).exit_code == 0
    expect not log_files().any(file => file.contains("h1"))
    expect amend("remove-hop h3").stdout == "accepted as revision 3\n"
  })
}

test "whatever fails, the exit code is honest and what's been shown stays" with scenarios {
  with_register([chain], () => {
    var exit_code = 0
    simulate(() => { exit_code = amend(rework).exit_code })
    seen = shown()
    if exit_code == 0 { expect seen.starts_with("# revision 2\n") }
    if exit_code is 2 | 3 { expect seen == listing(1, chain) }
    expect exit_code != 1

    power_loss()
    expect shown() == seen
  })
}

const caution = "# The register can't be written, so its last amendment may be unconfirmed.\n"

test "a full disk refuses amendments, and crews can still read" with scenarios {
  with_register([chain], () => {
    set_disk_fault(:full)
    expect amend(large_rework()).exit_code == 3
    expect shown() == caution + listing(1, chain)
    expect run_command("net site Hill").stdout.starts_with("{caution}Hill transmits high")

    set_disk_fault(:ok)
    expect shown() == listing(1, chain)
    expect amend(rework).exit_code == 0
  })
}

test "past revisions and work lists are read from a full disk too" with scenarios {
  with_register([chain], () => {
    expect amend(rework).exit_code == 0
    commands = [
      "net show --at 0",
      "net show --at 1",
      "net site Hill --at 1",
      "net work 1",
      "net work 2 1",
    ]
    answers = commands.map(command => run_command(command).stdout)

    set_disk_fault(:full)
    expect amend("add-site New low").exit_code == 3
    stderr = run_command("net show").stderr  // The library reports the full disk there.
    expect commands.map(command => run_command(command))
      == answers.map(answer => CommandResult { stdout: caution + answer, stderr })
  })
}
