// Files that are damaged or missing, and how the owner goes on from there.
import server/scenarios {
  CommandResult, main_host, read_file_bytes, remove_file, run_command, write_file,
}
import ../main {
  amend, chain, failure, files_in_net, large_rework, listing, log_files, no_work, rework, shown,
  shown_at, three_sites, with_machine, with_register,
}

test "damage to an accepted amendment is reported, even if it's the last" with scenarios {
  with_register([chain], () => {
    expect amend(rework).exit_code == 0
    var log = read_file_bytes("net/journal/register.0") else []
    at = log.find_bytes(each("c2", "Farm")) else panic("the log has that name")
    log[at] = 'Z'
    write_file("net/journal/register.0", log)

    write_file("chain", chain)
    expect run_command("net {each("show", "site Hill", "amend chain")}") == failure(
      3,
      "the register is damaged: a record in net/journal can't be read, so keep the files and restore a backup",
    )
  })
}

test "a journal that has neither of its files is reported, and nothing is created" with scenarios {
  file = each("net/journal/last-revision", "net/journal/diary.txt")
  with_machine(files: [(file, "7\n")], () => {
    before = files_in_net()
    expect run_command("net {each("show", "site Hill", "amend", "amend --dry-run")}", input: chain)
      == failure(3, "the register is damaged: its journal's files are missing")
    expect files_in_net() == before
  })
}

test "a journal whose only file is empty is refused, even for revision 0" with scenarios {
  files: [(Str, [u8]); 2] = [("old/journal/register.0", ""), ("old/journal/last-revision", "3\n")]
  with_machine(files: files, () => {
    expect run_command("old work 0") == failure(3, "the register is damaged: its journal is empty")
  })
}

test "a journal that has been emptied isn't taken for a new register" with scenarios {
  with_register([chain], () => {
    write_file("net/journal/register.0", "")
    result = run_command("net show")
    expect result.exit_code == 3 and result.stderr.contains("damaged")
    expect run_command("net init").exit_code == 3
  })
}

test "a journal that has lost its last amendment isn't taken for the register" with scenarios {
  with_register([chain], () => {
    log = read_file_bytes("net/journal/register.0") else []
    expect amend("flip Hill low").stdout.starts_with("accepted as revision 2")
    write_file("net/journal/register.0", log)

    result = run_command("net {each("site Hill", "show", "amend")}", input: "remove-hop h1")
    expect result.stdout == "" and result.exit_code == 3 and result.stderr.contains("damaged")
  })
}

test "a journal's missing file isn't replaced with an empty one" with scenarios {
  with_register(three_sites, () => {
    remove_file("net/journal/register.0")
    expect run_command("net show").exit_code == 3
    expect read_file_bytes("net/journal/register.0") is none
  })
}

test "the owner is told what was lost, and can go on from what's left" with scenarios {
  with_register([chain], () => {
    log = read_file_bytes("net/journal/register.0") else []
    expect amend("flip Hill low").exit_code == 0
    write_file("net/journal/register.0", log)
    expect run_command("net show") == failure(3, """
      the register is damaged: its journal ends at revision 1, but revision 2 was accepted
      Restore a backup. Or to go on from revision 1, run `echo 1 > FOLDER/journal/last-revision`.
      """)

    write_file("net/journal/last-revision", "1\n")
    expect shown() == listing(1, chain)
  })
}

test "a journal that was cut short can be restored after it has been refused" with scenarios {
  with_register(three_sites, () => {
    whole = read_file_bytes("net/journal/register.0") else []
    write_file("net/journal/register.0", whole[..200])
    expect run_command("net show").exit_code == 3

    write_file("net/journal/register.0", whole)
    expect shown() == listing(3, three_sites.join(""))
  })
}

test "revisions that the owner has abandoned never reappear" with scenarios {
  with_register([chain], () => {
    expect amend("move-channel h2 c1").exit_code == 0
    kept = shown()
    log = read_file_bytes("net/journal/register.0") else []
    for text in ["flip Hill low", "remove-hop h1", "remove-hop h2"] {
      expect amend(text).exit_code == 0
    }

    abandoned = files_in_net()

    write_file("net/journal/register.0", log)
    expect shown_at(1).exit_code == 3
    write_file("net/journal/last-revision", "2\n")
    expect shown_at(3) == failure(2, "there's no revision 3; the latest is 2")

    expect amend("add-site Farm low").stdout == "accepted as revision 3\n"
    third = shown()
    expect amend("add-site Quay low").stdout == "accepted as revision 4\n"
    expect [1, 2, 3].map(revision => shown_at(revision).stdout) == [listing(1, chain), kept, third]
    expect run_command("net work 2").stdout == "from revision 2 to revision 4\n{no_work}"
    expect shown_at(5) == failure(2, "there's no revision 5; the latest is 4")

    // Nor do they if a copy of their history is put back.
    stale = each(2, 3)
    write_file("net/journal/history/{stale}", abandoned["net/journal/history/{stale}"])
    expect shown_at(stale) == history_lost(stale)
  })
}

fn history_lost(revision: Int) -> CommandResult {
  failure(
    3,
    "the register's history is damaged: journal/history/{revision} is missing or isn't the file that was saved, so revision {revision} and earlier ones can't be read",
  )
}

// What an unfinished copy or a bad disk may do to a file.
type Damage = intact | removed | emptied | cut_in_half | end_cut | end_zeroed | byte_inverted

fn damage_file(path: Str, damage: Damage) {
  var bytes = read_file_bytes(path) else panic("it was listed")
  used = (bytes.find_last_where(byte => byte != 0) else 0) + 1  // The log is padded with zeros.
  near_end = max(used - 30, used / 2)  // In the log, this is inside the last record.
  match damage {
    :intact => return
    :removed => return remove_file(path)
    :emptied => bytes.clear()
    :cut_in_half => bytes.truncate(used / 2)
    :end_cut => bytes.truncate(near_end)
    :end_zeroed => for at in near_end..used { bytes[at] = 0 }
    :byte_inverted => bytes[near_end] ^= 0xff
  }

  write_file(path, bytes)
}

fn changes_tried() -> Int { main_host().edit_disk(disk => disk.changes_tried) }

// Runs the command, which mustn't so much as try to change the disk if it reports damage.
fn run_on_damage(command: Str) -> CommandResult {
  before = (files_in_net(), changes_tried())
  result = run_command(command, input: "add-site Quay low")
  if result.stderr.contains("damaged") {
    expect (files_in_net(), changes_tried()) == before
    expect result.stderr.starts_with("hopreg: ")  // The library reports its repairs before that.
  }

  result
}

test "whatever happens to its files, a register is the last accepted one or is refused"
    with scenarios {
  set_time_limit(120s)
  with_register([chain], () => {
    if each(false, true) { expect amend(large_rework()).exit_code == 0 }
    if each(false, true) { expect amend("add-site New low").exit_code == 0 }
    accepted = shown()

    var is_damaged = false
    for path in files_in_net().keys().sorted() {
      if path.contains("/history/") { continue }  // The next test has those.
      damage = each(Damage.all)
      damage_file(path, damage)
      if damage != :intact { is_damaged = true }
    }

    has_lost_log = log_files().all(file => file.is_empty())

    // The first run may repair the files, and that mustn't hide the loss from the second.
    for _ in 0..2 {
      result = run_on_damage("net show")
      if result.exit_code == 0 {
        expect result.stdout == accepted
      } else {
        expect is_damaged and result.exit_code == 3
        expect result.stdout == "" and result.stderr.contains("hopreg: the register is damaged: ")
        for command in ["net site Hill", "net work 0", "net amend", "net amend --dry-run"] {
          expect run_on_damage(command) == result
        }
      }

      // A planner doesn't have the toolchain, and only init may begin a log.
      expect not result.stderr.contains("stet") and not result.stderr.contains("created")
      if has_lost_log { expect result.exit_code == 3 }
    }
  })
}

test "wherever a journal is cut, it's left as it is until the file is put back" with scenarios {
  set_time_limit(120s)
  with_register(three_sites, () => {
    path = "net/journal/register.0"
    whole = read_file_bytes(path) else []
    last_name = whole.find_last('C') else panic("the log has that name")
    write_file(path, whole[..each(0..=last_name)])
    expect run_on_damage("net show").stderr.contains("damaged")

    write_file(path, whole)
    expect shown() == listing(3, three_sites.join(""))
  })
}

test "a register whose history is refused isn't recovered from a crash either" with scenarios {
  with_register(three_sites, () => {
    write_file("net/journal/last-revision", "2\n")
    remove_file("net/journal/history/1")
    expect run_on_damage("net {each("show --at 1", "site A --at 1", "work 1", "work 3 1")}")
      == history_lost(1)
  })
}

test "whatever happens to its history, only the revisions that need it are refused" with scenarios {
  set_time_limit(120s)
  with_register([chain], () => {
    var accepted: List<CommandResult> = [shown_at(0), run_command("net show")]
    for text in ["flip Hill low", large_rework(), "add-site New low"] {
      expect amend(text).exit_code == 0
      accepted.push(run_command("net show"))
    }

    var last_lost = 0
    for revision in 1..=3 {
      path = "net/journal/history/{revision}"
      saved = read_file_bytes(path)
      damage_file(path, each(Damage.all))
      if read_file_bytes(path) != saved { last_lost = revision }
    }

    expect run_command("net show") == accepted[4]
    expect amend("remove-site New").stdout == "accepted as revision 5\n"
    for revision, answer in accepted {
      is_lost = 0 < revision <= last_lost
      expect run_on_damage("net show --at {revision}")
        == if is_lost { history_lost(last_lost) } else { answer }
      expect run_on_damage("net work {revision}").exit_code == if is_lost { 3 } else { 0 }
    }
  })
}
