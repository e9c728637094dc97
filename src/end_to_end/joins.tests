// Adding a hop with `join-hop`, which turns the smaller group over.
import server/scenarios { CommandResult, run_command }
import ../main { amend, chain, failure, listing, overlapping, shown, with_machine, with_register }

test "a survey is joined up without looking up its sides" with scenarios {
  with_machine(() => {
    expect run_command("net init").stdout == "created an empty register\n"
    expect amend("""
      add-channel c1 17727.5 18737.5
      add-channel c2 17755 18765
      add-site Hill high
      add-site Mill low
      add-site Tower high
      add-site Farm high
      add-site Quay low
      add-site Kiln high
      add-site Pier low
      add-hop h1 Hill Mill c1
      add-hop h2 Mill Tower c2
      add-hop h3 Farm Quay c1
      join-hop h4 Kiln Pier c2
      """)
      == CommandResult { stdout: "accepted as revision 1\n" }
    expect run_command("net amend --dry-run", input: "join-hop h5 Farm Kiln c1\n").stdout
      == "would be accepted after revision 1\nKiln flips to low\nPier flips to high\n"
    expect run_command("net amend --work --after 1", input: "join-hop h5 Farm Hill c2\n").stdout
      == """
        accepted as revision 2
        Farm flips to low
        Quay flips to high
        0 to remove, 2 to retune, 2 to install
        site  job      hop  far site  channel  transmit MHz  receive MHz
        Farm  retune   h3   Quay      c1       17727.5       18737.5
        Farm  install  h5   Hill      c2       17755         18765
        Hill  install  h5   Farm      c2       18765         17755
        Quay  retune   h3   Farm      c1       18737.5       17727.5

        """
    expect amend("join-hop h6 Tower Hill c1\n") == failure(1, """
      rejected: Tower would have to transmit both high and low, because of this loop of 3 hops:
        h2: Tower -> Mill
        h1: Mill -> Hill
        h6: Hill -> Tower
      """)
    expect amend("""
      add-site Dock high
      add-site Rise high
      add-site Vale high
      add-site Weir high
      join-hop h6 Dock Kiln c1
      join-hop h7 Rise Pier c1
      join-hop h8 Rise Vale c2
      join-hop h9 Weir Vale c1
      join-hop j1 Tower Kiln c1
      """).stdout
      == """
        accepted as revision 3
        Farm flips to high
        Hill flips to low
        Mill flips to high
        Quay flips to low
        Tower flips to low

        """
    expect amend("join-hop j2 Hill Yard c1\nadd-site Yard low\n") == failure(1, """
      rejected: hop j2 would join Hill and Yard, which both transmit low
      No loop forces that. To mend it, add `flip Hill high` or `flip Yard high`.
      """)
    expect shown() == listing(3, """
      add-channel c1 17727.5 18737.5
      add-channel c2 17755 18765
      add-site Dock low
      add-site Farm high
      add-site Hill low
      add-site Kiln high
      add-site Mill high
      add-site Pier low
      add-site Quay low
      add-site Rise high
      add-site Tower low
      add-site Vale low
      add-site Weir high
      add-hop h1 Hill Mill c1
      add-hop h2 Mill Tower c2
      add-hop h3 Farm Quay c1
      add-hop h4 Kiln Pier c2
      add-hop h5 Farm Hill c2
      add-hop h6 Dock Kiln c1
      add-hop h7 Rise Pier c1
      add-hop h8 Rise Vale c2
      add-hop h9 Weir Vale c1
      add-hop j1 Tower Kiln c1

      """)
  })
}

test "a bad join-hop fails as add-hop does" with scenarios {
  with_register([chain], () => {
    for operands in [
      "h3 Hill Mill",
      "h3 Hill Mill c1 c2",
      "h\u{1b} Hill Mill c1",
      "h1 Hill Tower c1",
      "h3 Hill Mill c9",
      "h3 Hill Yard c1",
      "h3 Hill Hill c1",
    ] {
      added = amend("add-hop {operands}")
      expect added.exit_code != 0
      expect amend("join-hop {operands}")
        == CommandResult { ..added, stderr: added.stderr.replace("add-hop", "join-hop") }
    }

    expect shown() == listing(1, chain)
  })
}

test "a join can't undo an earlier flip" with scenarios {
  with_register([chain], () => {
    undone =
      "add-site Farm low\nflip Farm high\n\njoin-hop h3 {each("Farm Hill", "Hill Farm")} c1\n"
    expect amend("{undone}move-channel h3 c2")
      == failure(1, "rejected: line 2 puts Farm high, but line 4 would leave it low")
    expect shown() == listing(1, chain)
    expect amend("{undone}flip Farm high").stdout
      == "accepted as revision 2\nHill flips to low\nMill flips to high\nTower flips to low\n"
  })
}

test "a join that would make a clash is rejected, and turns nothing over" with scenarios {
  with_register([overlapping], () => {
    expect amend("join-hop h3 Hill Farm c1")
      == failure(1, "rejected: Farm would transmit 18737.5 MHz on hop h2 and receive it on hop h3")
    expect shown() == listing(1, overlapping)
  })
}
