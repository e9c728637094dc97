// These tests run the real main on a simulated machine.
import server/scenarios { CommandResult, run_command, start_command }

const chain = """
  add-channel c1 17727.5 18737.5
  add-channel c2 17755 18765
  add-site Hill high
  add-site Mill low
  add-site Tower high
  add-hop h1 Hill Mill c1
  add-hop h2 Mill Tower c2

  """

fn amend(text: Str) -> CommandResult { run_command("net amend", input: text) }

fn shown() -> Text { run_command("net show").stdout }

fn failure(exit_code: Int, message: Str) -> CommandResult {
  CommandResult { exit_code, stderr: "hopreg: {message}\n" }
}

// Runs the scene with a register in net/ whose first revision is `chain`.
fn with_chain(scene: fn()) {
  scenarios.run(main, autostart: false, files: [("chain", chain)], () => {
    expect run_command("net init").stdout == "created an empty register\n"
    expect run_command("net amend chain") == CommandResult { stdout: "accepted as revision 1\n" }
    scene()
  })
}

test "an accepted amendment is there in the next run" with scenarios {
  with_chain(() => {
    expect shown() == "# revision 1\n{chain}"
    expect amend("move-channel h2 c1") == CommandResult { stdout: "accepted as revision 2\n" }
    expect shown() == "# revision 2\n{chain.replace("Tower c2", "Tower c1")}"
  })
}

test "a flip lists every site that it turns over, and repeating it does nothing" with scenarios {
  with_chain(() => {
    expect amend("flip Hill low").stdout
      == "accepted as revision 2\nHill flips to low\nMill flips to high\nTower flips to low\n"
    expect amend("flip Hill low") == CommandResult { stdout: "nothing to change in revision 2\n" }
  })
}

test "a dry run gives the verdict and saves nothing" with scenarios {
  with_chain(() => {
    expect run_command("net amend --dry-run", input: "remove-hop h2\nflip Tower low")
      == CommandResult { stdout: "would be accepted after revision 1\nTower flips to low\n" }
    expect run_command("net amend --dry-run", input: "add-hop h3 Tower Hill c1").exit_code == 1
    expect shown() == "# revision 1\n{chain}"
  })
}

test "an amendment that closes an odd loop is rejected whole, with the loop" with scenarios {
  with_chain(() => {
    expect amend("move-channel h1 c2\nadd-hop h3 Tower Hill c1") == failure(1, """
      rejected: Tower would have to transmit both high and low, because of this loop of 3 hops:
        h2: Tower -> Mill
        h1: Mill -> Hill
        h3: Hill -> Tower
      """)
    expect shown() == "# revision 1\n{chain}"
  })
}

test "a conflict with no loop is rejected with the flips that mend it" with scenarios {
  with_chain(() => {
    join = "add-site Farm high\nadd-hop h3 Tower Farm c1\n"
    expect amend(join) == failure(1, """
      rejected: hop h3 would join Tower and Farm, which both transmit high
      No loop forces that. To mend it, add `flip Tower low` or `flip Farm low`.
      """)
    expect amend("{join}flip {each("Tower", "Farm")} low").exit_code == 0
  })
}

test "other bad amendments say why, and change nothing" with scenarios {
  with_chain(() => {
    expect amend("move-channel h1 c9")
      == failure(1, "rejected: hop h1 needs channel c9, which wouldn't be in the band plan")
    expect amend("remove-channel c2")
      == failure(1, "rejected: hop h2 needs channel c2, which wouldn't be in the band plan")
    expect amend("remove-site Hill")
      == failure(1, "rejected: hop h1 needs site Hill, which wouldn't be in the register")
    expect amend("remove-hop h1\n\nremove-hop h1")
      == failure(1, "rejected: line 3: there's no hop h1")
    expect amend("add-site Hill low") == failure(1, "rejected: line 1: there's already a site Hill")
    expect amend("remove-hop h1\nflip Hill") == failure(2, "line 2: expected flip SITE high|low")
    expect run_command("net amend", input: [255]) == failure(2, "the amendment isn't UTF-8")
    expect run_command("net amend x") == failure(2, "x: no such file or folder")
    expect shown() == "# revision 1\n{chain}"
  })
}

test "a crew's sheet has each of the site's radios" with scenarios {
  with_chain(() => {
    expect amend("add-hop h0 Tower Mill c1\nadd-site Farm low").exit_code == 0
    expect run_command("net site Mill").stdout == """
      Mill transmits low in revision 2
      hop  far site  channel  transmit MHz  receive MHz
      h0   Tower     c1       17727.5       18737.5
      h1   Hill      c1       17727.5       18737.5
      h2   Tower     c2       17755         18765

      """
    expect run_command("net site Hill").stdout == """
      Hill transmits high in revision 2
      hop  far site  channel  transmit MHz  receive MHz
      h1   Mill      c1       18737.5       17727.5

      """
    expect run_command("net site Farm").stdout
      == "Farm transmits low in revision 2\nIt has no radios.\n"
    expect run_command("net site hill") == failure(2, "there's no site hill")
    expect run_command("net site 'a b'") == failure(2, "that isn't a site's name")
  })
}

test "only init creates a register, and it never replaces one" with scenarios {
  with_chain(() => {
    expect run_command("typo {each("show", "amend chain")}")
      == failure(3, "there's no register in that folder. `init` creates one")
    expect run_command("net init") == failure(3, "there's already a register in that folder")
    expect shown() == "# revision 1\n{chain}"
  })
}

test "a lost answer isn't reported as a rejection" with scenarios {
  with_chain(() => {
    process = start_command("net amend")
    process.close_output()
    process.type_text("remove-hop h2\n")
    process.close_input()
    expect process.wait_for_exit(1m) == 4
    expect shown().starts_with("# revision 2\n")
  })
}
