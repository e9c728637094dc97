// Restoring a backup, and what's said of text that's cut short.
import server/scenarios { run_command }
import ../main { amend, chain, failure, shown, with_register }

test "a backup that's cut short isn't restored" with scenarios {
  with_register([chain], () => {
    expect amend("add-channel c12 18000 19010\nmove-channel h2 c12").exit_code == 0
    (before_h2, _) = shown().cut_text("add-hop h2")
    cut = "{before_h2}{each("", "add-hop h2 Mill Tower c1")}"

    expect run_command("copy init").exit_code == 0
    expect run_command("copy amend", input: cut)
      == failure(2, "line 2: this begin has no end, so the text may be cut short")
    expect run_command("copy show").stdout == "# revision 0\nbegin\nend\n"
  })
}

test "wherever a backup is cut, it's restored whole or changes nothing" with scenarios {
  with_register([chain], () => {
    expect amend("add-site Åre low\nadd-hop h3 Tower Åre c1").exit_code == 0
    backup = shown()
    expect run_command("copy init").exit_code == 0
    empty = run_command("copy show")

    begun = "# revision 2\nbegin".size
    for size in 0..backup.size - 1 {
      result = run_command("copy amend", input: backup.bytes[..size])
      expect run_command("copy show") == empty
      if size >= begun {
        expect result == failure(2, "line 2: this begin has no end, so the text may be cut short")
      }
    }

    expect run_command("copy amend", input: backup[..backup.size - each(0, 1)]).exit_code == 0
    expect run_command("copy show").stdout == backup.replace("revision 2", "revision 1")
  })
}

test "a missing end comes before a bad last line, if a cut could have left that" with scenarios {
  with_register([chain], () => {
    cut = failure(2, "line 1: this begin has no end, so the text may be cut short")
    not_utf8 = failure(2, "the amendment isn't UTF-8")
    half_char = "Å".bytes[..1]
    for last_line in ["flip Hill", "flop\n", "flip Hill low#", "begin#", "end now#", "begin"] {
      expect amend("begin\n{last_line}") == cut
      expect run_command("net amend", input: concat(["begin\n{last_line}", half_char])) == cut
    }

    for rest in ["end#", "end now", "begin now", "# a\rb", "flip Hill\n\n", "flip#\nflip"] {
      result = amend("begin\n{rest}")
      expect result.exit_code == 2 and result.stderr.starts_with("hopreg: line 2: ")
      expect run_command("net amend", input: concat(["begin\n{rest}", half_char])) == not_utf8
    }

    expect run_command("net amend", input: concat(["begin\nbegin\nend\n", half_char])) == cut
    expect run_command("net amend", input: concat(["begin\n", half_char, "\n"])) == not_utf8
  })
}
