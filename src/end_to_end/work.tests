// The crews' work, for an amendment and between two revisions.
import server/scenarios { run_command }
import ../main { amend, chain, failure, no_work, out_of_date, with_machine, with_register }

test "--work follows each successful answer with the amendment's work" with scenarios {
  with_register([chain], () => {
    text = "flip Hill low\nremove-hop h2\nadd-site Quay low\nadd-hop h2 Mill Quay c2"
    rest = """
      Hill flips to low
      Mill flips to high
      Tower flips to low
      2 to remove, 2 to retune, 2 to install
      site   job      hop  far site  channel  transmit MHz  receive MHz
      Hill   retune   h1   Mill      c1       17727.5       18737.5
      Mill   remove   h2   Tower     c2       17755         18765
      Mill   retune   h1   Hill      c1       18737.5       17727.5
      Mill   install  h2   Quay      c2       18765         17755
      Quay   install  h2   Mill      c2       17755         18765
      Tower  remove   h2   Mill      c2       18765         17755

      """
    expect run_command("net amend --work --dry-run", input: text).stdout
      == "would be accepted after revision 1\n{rest}"
    expect run_command("net amend --work", input: text).stdout == "accepted as revision 2\n{rest}"
    expect run_command("net amend --work").stdout == "nothing to change in revision 2\n{no_work}"
    expect run_command("net amend --work", input: "remove-hop h9")
      == failure(1, "rejected: line 1: there's no hop h9")
  })
}

test "a change that leaves every radio's frequencies alone is no work" with scenarios {
  with_register([chain], () => {
    text = each(
      "add-channel d1 17727.50 18737.5\nmove-channel h1 d1",
      "remove-hop h1\nadd-hop h1 Mill Hill c1",
      "add-site Farm low",
    )
    expect run_command("net amend --work", input: text).stdout
      == "accepted as revision 2\n{no_work}"
  })
}

test "changing one half of a pair retunes both ends of its hops" with scenarios {
  with_register([chain], () => {
    text = "remove-channel c1\nadd-channel c1 17727.5 18737.500001"
    expect run_command("net amend --work", input: text).stdout == """
      accepted as revision 2
      0 to remove, 2 to retune, 0 to install
      site  job     hop  far site  channel  transmit MHz  receive MHz
      Hill  retune  h1   Mill      c1       18737.500001  17727.5
      Mill  retune  h1   Hill      c1       17727.5       18737.500001

      """
  })
}

test "a survey is reworked twice, and crews are told what's changed since their sheets"
    with scenarios {
  with_machine(() => {
    expect run_command("net init").stdout == "created an empty register\n"
    expect run_command("net amend --after 0", input: """
      add-channel c1 17727.5 18737.5
      add-channel c2 17755 18765
      add-channel c3 17782.5 18792.5
      add-site Farm high
      add-site Hill high
      add-site Mill low
      add-site Tower high
      add-hop h1 Hill Mill c1
      add-hop h2 Mill Tower c2
      add-channel c4 17810 18820
      add-hop h3 Farm Mill c4

      """).stdout
      == "accepted as revision 1\n"
    expect run_command("net amend --after 1 --work", input: """
      flip Mill high
      move-channel h1 c3

      """).stdout
      == """
        accepted as revision 2
        Farm flips to low
        Hill flips to low
        Mill flips to high
        Tower flips to low
        0 to remove, 6 to retune, 0 to install
        site   job     hop  far site  channel  transmit MHz  receive MHz
        Farm   retune  h3   Mill      c4       17810         18820
        Hill   retune  h1   Mill      c3       17782.5       18792.5
        Mill   retune  h1   Hill      c3       18792.5       17782.5
        Mill   retune  h2   Tower     c2       18765         17755
        Mill   retune  h3   Farm      c4       18820         17810
        Tower  retune  h2   Mill      c2       17755         18765

        """
    expect run_command("net amend --after 1", input: "remove-hop h9\n") == out_of_date("1", 2)
    expect run_command("net amend", input: """
      flip Mill low
      add-site Quay high
      remove-hop h2
      remove-site Tower
      add-hop h2 Quay Mill c2
      add-channel d4 17810 18820
      move-channel h3 d4

      """).stdout
      == """
        accepted as revision 3
        Farm flips to high
        Hill flips to high
        Mill flips to low

        """
    expect run_command("net work 1").stdout == """
      from revision 1 to revision 3
      2 to remove, 2 to retune, 2 to install
      site   job      hop  far site  channel  transmit MHz  receive MHz
      Hill   retune   h1   Mill      c3       18792.5       17782.5
      Mill   remove   h2   Tower     c2       17755         18765
      Mill   retune   h1   Hill      c3       17782.5       18792.5
      Mill   install  h2   Quay      c2       17755         18765
      Quay   install  h2   Mill      c2       18765         17755
      Tower  remove   h2   Mill      c2       18765         17755

      """
    expect run_command("net work 3 2 --site Tower").stdout == """
      from revision 3 to revision 2
      0 to remove, 0 to retune, 1 to install
      site   job      hop  far site  channel  transmit MHz  receive MHz
      Tower  install  h2   Mill      c2       17755         18765

      """
    expect run_command("net site Mill --at 2").stdout == """
      Mill transmits high in revision 2
      hop  far site  channel  transmit MHz  receive MHz
      h1   Hill      c3       18792.5       17782.5
      h2   Tower     c2       18765         17755
      h3   Farm      c4       18820         17810

      """
  })
}

test "a flip that was flipped back is no work" with scenarios {
  with_register([chain], () => {
    expect amend("flip Hill low").exit_code == 0 and amend("flip Mill low").exit_code == 0
    expect run_command("net work 1").stdout == "from revision 1 to revision 3\n{no_work}"
    expect run_command("net work 2 2").stdout == "from revision 2 to revision 2\n{no_work}"
    expect run_command("net work 2").stdout.contains("0 to remove, 4 to retune, 0 to install\n")
  })
}

test "work refuses a bad revision, and a site that neither revision has" with scenarios {
  with_register([chain], () => {
    expect amend("add-site Farm low").exit_code == 0 and amend("remove-site Farm").exit_code == 0
    expect run_command("net work 1 3 --site Farm") == failure(2, "there's no site Farm")
    expect run_command("net work 2 3 --site Farm").stdout
      == "from revision 2 to revision 3\n{no_work}"
    expect run_command("net work 1 --site 'a b'") == failure(2, "that isn't a site's name")
    for revisions in ["9", "9 1", "1 9", "9 8"] {
      expect run_command("net work {revisions}")
        == failure(2, "there's no revision 9; the latest is 3")
    }

    for revisions in ["", "x", "-1", "1 +2", "1 ''", "1 2 3"] {
      expect run_command("net work {revisions}").exit_code == 2
    }
  })
}
