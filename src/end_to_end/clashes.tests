// No site may transmit on a frequency that it receives.
import server/scenarios { run_command }
import ../main { amend, failure, overlapping, shown, with_register }

test "a site can't be left transmitting on a frequency that it receives" with scenarios {
  with_register([overlapping], () => {
    before = shown()
    expect run_command(each("net amend", "net amend --dry-run"), input: "add-hop h3 Hill Tower c2")
      == failure(1, "rejected: Hill would transmit 18737.5 MHz on hop h1 and receive it on hop h3")
    expect shown() == before
    expect amend("add-hop h3 Hill Mill c1").exit_code == 0
  })
}

test "moving a hop, or changing a pair under it, can't make a clash either" with scenarios {
  with_register([overlapping], () => {
    expect amend("add-channel c3 18737.500001 19747.5\nadd-hop h3 Hill Mill c3").exit_code == 0
    expect amend(each("move-channel h3 c2", "remove-channel c3\nadd-channel c3 18737.50 19000"))
      == failure(1, "rejected: Hill would transmit 18737.5 MHz on hop h1 and receive it on hop h3")
  })
}

test "of several clashes, it gives the first site, its lowest frequency and the first hops"
    with scenarios {
  with_register([overlapping], () => {
    expect amend("""
      add-channel c0 9000 17727.5
      add-site Abbey low
      add-hop h4 Hill Abbey c2
      add-hop h9 Hill Abbey c0
      add-hop h8 Farm Abbey c0
      add-hop h7 Hill Abbey c1
      add-hop h6 Farm Abbey c1
      """)
      == failure(1, "rejected: Abbey would transmit 17727.5 MHz on hop h6 and receive it on hop h8")
  })
}
