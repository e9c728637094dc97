// Accepting and rejecting an amendment, and the high/low rule.
import server/scenarios { CommandResult, run_command, start_command }
import ../main { amend, chain, failure, listing, overlapping, shown, with_machine, with_register }

test "an accepted amendment is there in the next run" with scenarios {
  with_register([chain], () => {
    expect shown() == listing(1, chain)
    expect amend("move-channel h2 c1") == CommandResult { stdout: "accepted as revision 2\n" }
    expect shown() == listing(2, chain.replace("Tower c2", "Tower c1"))
  })
}

test "a dry run gives the verdict and saves nothing" with scenarios {
  with_register([chain], () => {
    expect run_command("net amend --dry-run", input: "remove-hop h2\nflip Tower low")
      == CommandResult { stdout: "would be accepted after revision 1\nTower flips to low\n" }
    expect run_command("net amend --dry-run", input: "add-hop h3 Tower Hill c1").exit_code == 1
    expect shown() == listing(1, chain)
  })
}

test "an amendment that closes an odd loop is rejected whole, with the loop" with scenarios {
  with_register([chain], () => {
    expect amend("move-channel h1 c2\nadd-hop h3 Tower Hill c1") == failure(1, """
      rejected: Tower would have to transmit both high and low, because of this loop of 3 hops:
        h2: Tower -> Mill
        h1: Mill -> Hill
        h3: Hill -> Tower
      """)
    expect shown() == listing(1, chain)
  })
}

test "a conflict with no loop is rejected with the flips that mend it" with scenarios {
  with_register([chain], () => {
    join = "add-site Farm high\nadd-hop h3 Tower Farm c1\n"
    expect amend(join) == failure(1, """
      rejected: hop h3 would join Tower and Farm, which both transmit high
      No loop forces that. To mend it, add `flip Tower low` or `flip Farm low`.
      """)
    expect amend("{join}flip {each("Tower", "Farm")} low").exit_code == 0
  })
}

test "other bad amendments say why, and change nothing" with scenarios {
  with_register([chain], () => {
    expect amend("move-channel h1 c9")
      == failure(1, "rejected: hop h1 needs channel c9, which wouldn't be in the band plan")
    expect amend("remove-channel c2")
      == failure(1, "rejected: hop h2 needs channel c2, which wouldn't be in the band plan")
    expect amend("remove-site Hill")
      == failure(1, "rejected: hop h1 needs site Hill, which wouldn't be in the register")
    expect amend("remove-hop h1\n\nremove-hop h1")
      == failure(1, "rejected: line 3: there's no hop h1")
    expect amend("add-site Hill low") == failure(1, "rejected: line 1: there's already a site Hill")
    expect amend("remove-hop h1\nflip Hill") == failure(2, "line 2: expected flip SITE high|low")
    expect run_command("net amend", input: [255]) == failure(2, "the amendment isn't UTF-8")
    expect run_command("net amend", input: concat([each("flip ", "begin\nend # "), "Å".bytes[..1]]))
      == failure(2, "the amendment isn't UTF-8")
    expect amend("remove-hop h1\nend") == failure(2, "line 2: this end has no begin")
    expect amend("begin\nend now")
      == failure(2, "line 2: only a comment can follow begin or end on its line")
    expect run_command("net amend x") == failure(2, "x: no such file or folder")
    expect shown() == listing(1, chain)
  })
}

test "a # in a word is refused, and one after a space begins a comment" with scenarios {
  with_register([chain], () => {
    expect amend("move-channel h2 c1\nremove-hop h1#2\n")
      == failure(2, "line 2: a # can't be part of a word; put a space before a comment")
    expect shown() == listing(1, chain)
    expect amend("# survey\nadd-channel 12 1 2 # pair#12\nadd-site Farm low\t#north\n").stdout
      == "accepted as revision 2\n"
  })
}

test "a lost answer isn't reported as a rejection" with scenarios {
  with_register([chain], () => {
    process = start_command("net amend")
    process.close_output()
    process.type_text("remove-hop h2\n")
    process.close_input()
    expect process.wait_for_exit(1m) == 4 and process.stderr() == ""
    expect shown().starts_with("# revision 2\n")
  })
}

test "a survey is refused a clash, an undone flip and a cut, and then backed up" with scenarios {
  with_machine(() => {
    expect run_command("net init").exit_code == 0
    expect amend("begin # first survey\n{overlapping}end\n").stdout == "accepted as revision 1\n"
    expect amend("add-hop h3 Hill Tower c2\n").exit_code == 1
    expect run_command("net amend --dry-run", input: "flip Hill low\nflip Mill low\n").exit_code
      == 1
    expect amend("flip Hill low\nflip Mill low\nflip Mill high\nadd-hop h3 Hill Mill c1\n").stdout
      == "accepted as revision 2\nHill flips to low\nMill flips to high\n"
    expect amend("# new spur\nbegin\nadd-site Quay low\nadd-hop h4 Mill Quay c1")
      == failure(2, "line 2: this begin has no end, so the text may be cut short")
    flipped = overlapping.replace("Hill high", "Hill low").replace("Mill low", "Mill high")
    expect shown() == listing(2, "{flipped}add-hop h3 Hill Mill c1\n")
  })
}

test "a survey from another system is entered, and then planned on" with scenarios {
  survey = "\u{feff}add-channel c1 17727.500 18737.5\r\nadd-channel c2 17755 18765.000001\r\n"
    + "add-site Hill high\r\nadd-site Mill low\r\nadd-site Tower high\r\nadd-site Farm low\r\n"
    + "add-hop h1 Hill Mill c1\r\nadd-hop h2 Mill Tower c2\r\n"
  with_machine(files: [("survey.txt", survey)], () => {
    expect run_command("net init") == CommandResult { stdout: "created an empty register\n" }
    expect run_command("net amend survey.txt")
      == CommandResult { stdout: "accepted as revision 1\n" }

    plan = "remove-channel c2\nadd-channel c2 17755 18765\nadd-hop h3 Farm Tower c1\n"
    expect run_command("net amend --dry-run --work --after 01", input: plan) == CommandResult {
      stdout: """
        would be accepted after revision 1
        0 to remove, 2 to retune, 2 to install
        site   job      hop  far site  channel  transmit MHz  receive MHz
        Farm   install  h3   Tower     c1       17727.5       18737.5
        Mill   retune   h2   Tower     c2       17755         18765
        Tower  retune   h2   Mill      c2       18765         17755
        Tower  install  h3   Farm      c1       18737.5       17727.5

        """,
    }

    expect amend("flip Farm high\n\njoin-hop h3 Hill Farm c1\n")
      == failure(1, "rejected: line 1 puts Farm high, but line 3 would leave it low")
    expect amend("# spur\nbegin\nremove-hop h1#")
      == failure(2, "line 2: this begin has no end, so the text may be cut short")
    expect run_command("net site Farm")
      == CommandResult { stdout: "Farm transmits low in revision 1\nIt has no radios.\n" }
    expect run_command("net work 0 007") == failure(2, "there's no revision 7; the latest is 1")
  })
}
