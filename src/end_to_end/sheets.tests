// The sheet that `site` prints for a crew, and how names appear in tables.
import server/scenarios { run_command }
import ../main { amend, chain, failure, listing, shown, with_machine, with_register }

test "a crew's sheet has each of the site's radios" with scenarios {
  with_register([chain], () => {
    expect amend("add-hop h0 Tower Mill c1\nadd-site Farm low").exit_code == 0
    expect run_command("net site Mill").stdout == """
      Mill transmits low in revision 2
      hop  far site  channel  transmit MHz  receive MHz
      h0   Tower     c1       17727.5       18737.5
      h1   Hill      c1       17727.5       18737.5
      h2   Tower     c2       17755         18765

      """
    expect run_command("net site Hill").stdout == """
      Hill transmits high in revision 2
      hop  far site  channel  transmit MHz  receive MHz
      h1   Mill      c1       18737.5       17727.5

      """
    expect run_command("net site Farm").stdout
      == "Farm transmits low in revision 2\nIt has no radios.\n"
    expect run_command("net site hill") == failure(2, "there's no site hill")
    expect run_command("net site 'a b'") == failure(2, "that isn't a site's name")
  })
}

test "a crew's sheet has each frequency to the hertz" with scenarios {
  with_register([chain], () => {
    expect amend("add-channel c3 10000.000001 18713.125\nmove-channel h1 c3").exit_code == 0
    expect run_command("net site Hill").stdout.lines()[2].words().list()
      == ["h1", "Mill", "c3", "18713.125", "10000.000001"]
    expect run_command("net site Mill").stdout.lines()[2].words().list()
      == ["h1", "Hill", "c3", "10000.000001", "18713.125"]
  })
}

test "a right-to-left name is set apart in each table, and nowhere else" with scenarios {
  with_machine(() => {
    survey = """
      add-channel 12 17727.5 18737.5
      add-channel c2 17755 18765
      add-site A high
      add-site Mill low
      add-site חיפה low
      add-site عكا low
      add-hop h1 A חיפה 12
      add-hop h2 A Mill c2
      add-hop קו3 A عكا 12

      """
    expect run_command("net init").exit_code == 0 and amend(survey).exit_code == 0
    expect shown() == listing(1, survey)
    expect run_command("net site חיפה").stdout.starts_with("חיפה transmits low in revision 1\n")

    // The marks are written as < and > here.
    expect with_visible_marks(run_command("net site A").stdout) == """
      A transmits high in revision 1
      hop  far site  channel  transmit MHz  receive MHz
      h1   <חיפה>      12       18737.5       17727.5
      h2   Mill      c2       18765         17755
      <קו3>  <عكا>       12       18737.5       17727.5

      """
    expect with_visible_marks(run_command("net amend --work", input: "remove-hop h1 #2").stdout)
      == """
        accepted as revision 2
        2 to remove, 0 to retune, 0 to install
        site  job     hop  far site  channel  transmit MHz  receive MHz
        A     remove  h1   <חיפה>      12       18737.5       17727.5
        <חיפה>  remove  h1   A         12       17727.5       18737.5

        """
    expect with_visible_marks(run_command("net work 0 --site عكا").stdout) == """
      from revision 0 to revision 2
      0 to remove, 0 to retune, 1 to install
      site  job      hop  far site  channel  transmit MHz  receive MHz
      <عكا>   install  <קו3>  A         12       17727.5       18737.5

      """
    expect shown() == listing(2, survey.replace("add-hop h1 A חיפה 12\n", ""))
  })
}

fn with_visible_marks(text: Str) -> Text { text.replace("\u{2068}", "<").replace("\u{2069}", ">") }
