// Moving, replacing or relinking FOLDER while a command is running.
import file_details
import io
import sim
import server/scenarios { main_host, run_command, start_command, write_file }
import ../main {
  amend, files_in, files_in_net, force_checkpoint, listing, shown, three_sites, with_register,
}

type Swap = moved | replaced | relinked

// Makes net/ anew with these files, as a link to old/ if it's to be relinked, and other/ with its.
fn set_up(swap: Swap, own: Map<Text, List<u8>>, others: Map<Text, List<u8>>) {
  main_host().run_function(() => {
    for folder in ["net", "old", "other"] { io.remove_tree("./{folder}") }
    io.make_private_folders("other")
    io.make_private_folders(if swap == :relinked { "old" } else { "net" })
    if swap == :relinked { file_details.make_symlink("old", "net") }
  })

  for path, contents in own {
    write_file(if swap == :relinked { path.replace("net/", "old/") } else { path }, contents)
  }

  for path, contents in others { write_file(path.replace("net/", "other/"), contents) }
}

// After this, what net/ had is in old/.
fn Swap.make(self) {
  main_host().run_function(() => {
    if self == :relinked { io.remove("net") } else { io.rename("net", "old") }
    if self == :replaced { io.rename("other", "net") }
    if self == :relinked { file_details.make_symlink("other", "net") }
  })
}

// All that can be seen of the name net, and of what it leads to.
fn under_name() -> (Map<Text, List<u8>>, Map<Text, List<u8>>, List<Text>?) {
  names = main_host().run_function(() => {
    if io.exists("net") { some(io.walk("net", _ => true).map(entry => entry.name)) } else { none }
  })

  (files_in_net(), files_in("other"), names)
}

table Running | arguments: Str {
  init        | "net init"
  amendment   | "net amend"
  checkpoint  | "net amend"
  recovery    | "net show --at 1"
}

test "whenever FOLDER is swapped, a command leaves the name alone, and its exit code is honest"
    with scenarios {
  set_time_limit(120s)
  command = each(Running.all)
  swap = each(Swap.all)
  with_register(three_sites, () => {
    var own = files_in_net()
    expect amend("add-site D high").exit_code == 0
    var others = files_in_net()
    if command == :init { (own, others) = (Map(), Map()) }
    if command == :recovery { own["net/journal/last-revision"] = copy "2\n".bytes }
    input = if command == :checkpoint { force_checkpoint() } else { "add-site x low" }

    set_up(:moved, own, others)
    before = shown()
    set_up(:moved, own, others)
    undisturbed = run_command(command.arguments, input: input)
    after = shown()

    // Before the first operation, it's the same as starting the command later.
    var operation = 2
    loop {
      set_up(swap, own, others)
      (result, found) = sim.pause_at_file_operation(
        operation,
        1m,
        () => run_command(command.arguments, input: input),
        _ => {
          swap.make()
          under_name()
        },
      )

      expect under_name() == (found else break)
      expect result == undisturbed or (result.exit_code == 3 and result.stdout == "")
      expect not result.stderr.contains("damaged")
      expect run_command("old show").stdout == if result.exit_code == 0 { after } else { before }
      operation += 1
    }

    expect operation > 20
  })
}

test "an amendment that's still being typed isn't given to another register" with scenarios {
  with_register(three_sites, () => {
    files = files_in_net()
    swap = each(Swap.all)
    set_up(swap, files, files)
    process = start_command("net amend")
    process.type_text("add-site D high\n")
    scenarios.wait(1s)

    swap.make()
    found = under_name()
    process.close_input()
    expect process.wait_for_exit(1m) == 3
    expect under_name() == found
      and run_command("old show").stdout == listing(3, three_sites.join(""))
  })
}
