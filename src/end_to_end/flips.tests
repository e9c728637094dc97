// Flipping a site, and flips that undo each other.
import server/scenarios { CommandResult, run_command }
import ../main { amend, chain, failure, overlapping, with_register }

test "a flip lists every site that it turns over, and repeating it does nothing" with scenarios {
  with_register([chain], () => {
    expect amend("flip Hill low").stdout
      == "accepted as revision 2\nHill flips to low\nMill flips to high\nTower flips to low\n"
    expect amend("flip Hill low") == CommandResult { stdout: "nothing to change in revision 2\n" }
  })
}

test "an amendment is rejected if one of its flips undoes another" with scenarios {
  with_register([chain], () => {
    command = each("net amend", "net amend --dry-run")
    expect run_command(command, input: "flip Hill low\nflip Mill low")
      == failure(1, "rejected: line 1 puts Hill low, but line 2 would leave it high")
    expect amend("flip Hill low\nflip Mill low\nflip Mill high").stdout
      == "accepted as revision 2\nHill flips to low\nMill flips to high\nTower flips to low\n"
  })
}

test "it gives the first flip that's undone, and the last that turned its site over"
    with scenarios {
  with_register([chain], () => {
    expect amend(
      "# keep\nflip Tower high\n\nflip Hill low\nflip Mill low\nflip Mill high\nflip Mill high"
    ) == failure(1, "rejected: line 2 puts Tower high, but line 6 would leave it low")
    expect amend("flip Hill low\nflip Mill low\nflip Hill low")
      == failure(1, "rejected: line 2 puts Mill low, but line 3 would leave it high")
  })
}

test "a flip doesn't bind a site that's removed after it" with scenarios {
  with_register([chain], () => {
    replace_hill = "remove-site Hill\nadd-site Hill high"
    expect amend("{replace_hill}\nflip Hill low\nflip Mill low")
      == failure(1, "rejected: line 3 puts Hill low, but line 4 would leave it high")
    expect amend(
      "flip Hill low\nflip Mill low\n{each(replace_hill, "remove-site Hill\nremove-hop h1")}"
    ).exit_code == 0
  })
}

test "an undone flip comes after the other reasons to reject, but before a clash" with scenarios {
  with_register([overlapping], () => {
    both = "add-hop h3 Hill Tower c2\nflip Hill low\nflip Mill low\n"
    expect amend(both)
      == failure(1, "rejected: line 2 puts Hill low, but line 3 would leave it high")
    expect amend("{both}remove-hop h9") == failure(1, "rejected: line 4: there's no hop h9")
    expect amend("{both}add-hop h4 Hill Farm c1").stderr.contains("loop of 3 hops")
    expect amend("{both}add-site Quay high\nadd-hop h4 Hill Quay c1").stderr
      .contains("No loop forces that")
  })
}
