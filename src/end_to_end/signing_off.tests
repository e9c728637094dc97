// Saving only what was signed off, with `amend --after`.
import server/scenarios { check_concurrent, run_command }
import ../main { chain, failure, listing, out_of_date, shown, with_register }

test "an amendment that's planned after the latest revision goes ahead" with scenarios {
  with_register([chain], () => {
    command = "net amend --after {each("1", "001")}"
    expect run_command(command).stdout == "nothing to change in revision 1\n"
    expect run_command("{command} --dry-run", input: "remove-hop h1").stdout
      == "would be accepted after revision 1\n"
    expect run_command(command, input: "remove-hop h1").stdout == "accepted as revision 2\n"
    expect run_command(command, input: "remove-hop h2") == out_of_date("1", 2)
  })
}

test "any other --after is the first reason to reject, whatever the amendment does" with scenarios {
  with_register([chain], () => {
    planned = each("0", "2", "18446744073709551617")
    for text in ["", "remove-hop h1", "remove-hop h9", "add-hop h3 Tower Hill c1"] {
      for command in ["net amend", "net amend --dry-run"] {
        expect run_command("{command} --after 0{planned}", input: text) == out_of_date(planned, 1)
      }
    }

    expect shown() == listing(1, chain)
  })
}

test "bad input comes before the wrong --after" with scenarios {
  with_register([chain], () => {
    expect run_command("net amend --after 0", input: "flip Hill")
      == failure(2, "line 1: expected flip SITE high|low")

    result = run_command("net amend --after {each("''", "+1", "-1", "1.0", "0x1", "'1 '", "１")}")
    expect result.exit_code == 2 and result.stderr.contains("in digits")
  })
}

test "of two planners who race with the same --after, only one gets a revision" with scenarios {
  with_register([chain], () => {
    check_concurrent(
      "net amend --after 1",
      "net amend --after 1",
      reads: ["net show"],
      first_input: "remove-hop h1",
      second_input: "remove-hop h2",
    )

    expect shown().starts_with("# revision 2\n")
  })
}
