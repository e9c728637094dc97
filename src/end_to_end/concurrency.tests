// Commands that run at the same time. signing_off.tests and init.tests have more.
import server/scenarios { check_concurrent }
import ../main { amend, chain, old_and_new, with_register }

// Each of the two hops is fine alone, and together they close a loop of five.
table Concurrent | arguments: Str  | input: Str {
  first_hop      | "net amend"     | "add-hop h3 Tower East c1"
  second_hop     | "net amend"     | "flip West low\nadd-hop h4 Hill West c1"
  flip           | "net amend"     | "flip Hill low"
  sheet          | "net site Hill" | ""
  work_list      | "net work 1"    | ""
}

test "two commands at once act as if one ran after the other" with scenarios {
  first = each(Concurrent.first_hop, Concurrent.sheet, Concurrent.work_list)
  second = each(Concurrent.second_hop, Concurrent.flip, Concurrent.sheet)
  with_register([chain], () => {
    expect amend("add-site East low\nadd-site West high\nadd-hop h5 East West c1").exit_code == 0
    check_concurrent(
      first.arguments,
      second.arguments,
      reads: old_and_new,
      first_input: first.input,
      second_input: second.input,
    )
  })
}
