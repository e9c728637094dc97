// Creating a register.
import server/scenarios {
  check_all_or_nothing, check_concurrent, read_file, run_command, write_file,
}
import ../main {
  chain, failure, files_in_net, listing, shown, three_sites, with_machine, with_register,
}

test "only init creates a register, and it never replaces one" with scenarios {
  with_register([chain], () => {
    write_file("chain", chain)
    expect run_command("typo {each("show", "amend chain")}")
      == failure(3, "there's no register in that folder. `init` creates one")
    expect run_command("net init") == failure(3, "there's already a register in that folder")
    expect shown() == listing(1, chain)
  })
}

test "whatever fails, init happens whole or not at all" with scenarios {
  with_machine(() => check_all_or_nothing("net init", reads: ["net show"]))
}

test "init and another command at once act as if one ran after the other" with scenarios {
  with_machine(files: [("chain", chain)], () => {
    check_concurrent("net init", each("net init", "net amend chain", "net show"), reads: [
      "net show",
    ])
  })
}

const in_the_way =
  "there's already a register in that folder's journal.new. Rename it to journal, or move it away"

test "init doesn't empty a register in journal.new whose journal was cut short" with scenarios {
  with_register(three_sites, () => {
    for path, contents in files_in_net() {
      write_file(
        path.replace("net/journal", "new/journal.new"),
        if path.ends_with("register.0") { contents[..100] } else { contents[..] },
      )
    }

    result = run_command("new init")
    expect result.exit_code == 3 and result.stderr.ends_with("hopreg: {in_the_way}\n")
    expect read_file("new/journal.new/last-revision") == "3\n"
  })
}
