// These tests run the real main on a simulated machine.
import file_details
import io
import random
import sim
import server/scenarios {
  CommandResult, check_all_or_nothing, check_concurrent, main_host, power_loss, read_file,
  read_file_bytes, remove_file, run_command, set_disk_fault, start_command, write_file,
}

import ./model { Model, Site, Step, Written }

pub const chain = """
  add-channel c1 17727.5 18737.5
  add-channel c2 17755 18765
  add-site Hill high
  add-site Mill low
  add-site Tower high
  add-hop h1 Hill Mill c1
  add-hop h2 Mill Tower c2

  """

pub fn amend(text: Str) -> CommandResult { run_command("net amend", input: text) }

pub fn shown() -> Text { run_command("net show").stdout }

pub fn listing(revision: Int, changes: Str) -> Text {
  "# revision {revision}\nbegin\n{changes}end\n"
}

pub fn failure(exit_code: Int, message: Str) -> CommandResult {
  CommandResult { exit_code, stderr: "hopreg: {message}\n" }
}

// Runs the scene on a machine that has these files, and no register.
pub fn with_machine(files: [(Str, [u8])] = [], scene: fn()) {
  scenarios.run(main, autostart: false, files: files, scene)
}

// Runs the scene with a register in net/ that has a revision for each of the amendments.
pub fn with_register(amendments: [Str], scene: fn()) {
  with_machine(() => {
    expect run_command("net init") == CommandResult { stdout: "created an empty register\n" }
    for index, text in amendments {
      expect amend(text) == CommandResult { stdout: "accepted as revision {index + 1}\n" }
    }

    scene()
  })
}

// A line that's long enough for its amendment to be followed by a checkpoint.
pub fn force_checkpoint() -> Text { "add-site {"x".repeat(17_000)} low" }

// The high half of c1 is the low half of c2.
pub const overlapping = """
  add-channel c1 17727.5 18737.5
  add-channel c2 18737.5 19747.5
  add-site Farm high
  add-site Hill high
  add-site Mill low
  add-site Tower low
  add-hop h1 Hill Mill c1
  add-hop h2 Farm Tower c2

  """

test "only init creates a register, and it never replaces one" with scenarios {
  with_register([chain], () => {
    write_file("chain", chain)
    expect run_command("typo {each("show", "amend chain")}")
      == failure(3, "there's no register in that folder. `init` creates one")
    expect run_command("net init") == failure(3, "there's already a register in that folder")
    expect shown() == listing(1, chain)
  })
}

pub fn shown_at(revision: Int) -> CommandResult { run_command("net show --at {revision}") }

pub fn out_of_date(planned_after: Str, latest: Int) -> CommandResult {
  failure(
    1,
    "rejected: it was planned after revision {planned_after}, but the register is at revision {latest}",
  )
}

pub const no_work = "0 to remove, 0 to retune, 0 to install\n"

// Crashes, failing disks and planners who work at the same time.

pub const rework = "add-site Farm high\nadd-hop h3 Tower Farm c1\nflip Tower low\nremove-hop h1"

pub const old_and_new: List<Text> = ["net show", "net show --at 1"]

// This one is large enough to be followed by a checkpoint.
pub fn large_rework() -> Text { "{rework}\n{force_checkpoint()}" }

pub fn log_files() -> List<List<u8>> {
  ["net/journal/register.0", "net/journal/register.1"].map(path => read_file_bytes(path) else [])
}

test "whatever fails, init happens whole or not at all" with scenarios {
  with_machine(() => check_all_or_nothing("net init", reads: ["net show"]))
}

test "whatever fails, an amendment happens whole or not at all" with scenarios {
  with_register([chain], () => check_all_or_nothing("net amend", input: rework, reads: old_and_new))
}

test "whatever fails during a checkpoint, nothing is lost" with scenarios {
  with_register(
    [chain],
    () => check_all_or_nothing("net amend", input: large_rework(), reads: old_and_new),
  )
}

test "whatever fails, a history that has begun is kept" with scenarios {
  with_register([chain], () => {
    expect amend("move-channel h2 c1").exit_code == 0
    check_all_or_nothing("net amend", input: rework, reads: old_and_new)
  })
}

test "what a failed amendment left never gets into the history" with scenarios {
  with_register([chain], () => {
    simulate(() => { _ = amend(rework) })
    before = shown()
    expect amend("add-site New low").exit_code == 0

    power_loss()
    expect shown_at(1).stdout == listing(1, chain)
    expect shown_at(if before.starts_with("# revision 2\n") { 2 } else { 1 }).stdout == before
  })
}

test "a checkpoint replaces the records before it" with scenarios {
  with_register([chain], () => {
    expect log_files().any(file => file.contains("h1"))
    expect amend(large_rework()).exit_code == 0
    expect not log_files().any(file => file.contains("h1"))
    expect amend("remove-hop h3").stdout == "accepted as revision 3\n"
  })
}

test "whatever fails, the exit code is honest and what's been shown stays" with scenarios {
  with_register([chain], () => {
    var exit_code = 0
    simulate(() => { exit_code = amend(rework).exit_code })
    seen = shown()
    if exit_code == 0 { expect seen.starts_with("# revision 2\n") }
    if exit_code is 2 | 3 { expect seen == listing(1, chain) }
    expect exit_code != 1

    power_loss()
    expect shown() == seen
  })
}

const caution = "# The register can't be written, so its last amendment may be unconfirmed.\n"

test "a full disk refuses amendments, and crews can still read" with scenarios {
  with_register([chain], () => {
    set_disk_fault(:full)
    expect amend(large_rework()).exit_code == 3
    expect shown() == caution + listing(1, chain)
    expect run_command("net site Hill").stdout.starts_with("{caution}Hill transmits high")

    set_disk_fault(:ok)
    expect shown() == listing(1, chain)
    expect amend(rework).exit_code == 0
  })
}

test "past revisions and work lists are read from a full disk too" with scenarios {
  with_register([chain], () => {
    expect amend(rework).exit_code == 0
    commands = [
      "net show --at 0",
      "net show --at 1",
      "net site Hill --at 1",
      "net work 1",
      "net work 2 1",
    ]
    answers = commands.map(command => run_command(command).stdout)

    set_disk_fault(:full)
    expect amend("add-site New low").exit_code == 3
    stderr = run_command("net show").stderr  // The library reports the full disk there.
    expect commands.map(command => run_command(command))
      == answers.map(answer => CommandResult { stdout: caution + answer, stderr })
  })
}

test "damage to an accepted amendment is reported, even if it's the last" with scenarios {
  with_register([chain], () => {
    expect amend(rework).exit_code == 0
    var log = read_file_bytes("net/journal/register.0") else []
    at = log.find_bytes(each("c2", "Farm")) else panic("the log has that name")
    log[at] = 'Z'
    write_file("net/journal/register.0", log)

    write_file("chain", chain)
    expect run_command("net {each("show", "site Hill", "amend chain")}") == failure(
      3,
      "the register is damaged: a record in net/journal can't be read, so keep the files and restore a backup",
    )
  })
}

pub fn files_in(folder: Str) -> Map<Text, List<u8>> {
  var files = main_host().edit_disk(disk => disk.files)
  files.retain((path, _) => path.starts_with("{folder}/"))
  files
}

pub fn files_in_net() -> Map<Text, List<u8>> { files_in("net") }

test "a journal that has neither of its files is reported, and nothing is created" with scenarios {
  file = each("net/journal/last-revision", "net/journal/diary.txt")
  with_machine(files: [(file, "7\n")], () => {
    before = files_in_net()
    expect run_command("net {each("show", "site Hill", "amend", "amend --dry-run")}", input: chain)
      == failure(3, "the register is damaged: its journal's files are missing")
    expect files_in_net() == before
  })
}

test "a journal whose only file is empty is refused, even for revision 0" with scenarios {
  files: [(Str, [u8]); 2] = [("old/journal/register.0", ""), ("old/journal/last-revision", "3\n")]
  with_machine(files: files, () => {
    expect run_command("old work 0") == failure(3, "the register is damaged: its journal is empty")
  })
}

test "a journal that has been emptied isn't taken for a new register" with scenarios {
  with_register([chain], () => {
    write_file("net/journal/register.0", "")
    result = run_command("net show")
    expect result.exit_code == 3 and result.stderr.contains("damaged")
    expect run_command("net init").exit_code == 3
  })
}

test "a journal that has lost its last amendment isn't taken for the register" with scenarios {
  with_register([chain], () => {
    log = read_file_bytes("net/journal/register.0") else []
    expect amend("flip Hill low").stdout.starts_with("accepted as revision 2")
    write_file("net/journal/register.0", log)

    result = run_command("net {each("site Hill", "show", "amend")}", input: "remove-hop h1")
    expect result.stdout == "" and result.exit_code == 3 and result.stderr.contains("damaged")
  })
}

test "the owner is told what was lost, and can go on from what's left" with scenarios {
  with_register([chain], () => {
    log = read_file_bytes("net/journal/register.0") else []
    expect amend("flip Hill low").exit_code == 0
    write_file("net/journal/register.0", log)
    expect run_command("net show") == failure(3, """
      the register is damaged: its journal ends at revision 1, but revision 2 was accepted
      Restore a backup. Or to go on from revision 1, run `echo 1 > FOLDER/journal/last-revision`.
      """)

    write_file("net/journal/last-revision", "1\n")
    expect shown() == listing(1, chain)
  })
}

// These are three amendments, so the register has a history.
pub const three_sites: List<Str> = ["add-site A high\n", "add-site B high\n", "add-site C high\n"]

test "a journal that was cut short can be restored after it has been refused" with scenarios {
  with_register(three_sites, () => {
    whole = read_file_bytes("net/journal/register.0") else []
    write_file("net/journal/register.0", whole[..200])
    expect run_command("net show").exit_code == 3

    write_file("net/journal/register.0", whole)
    expect shown() == listing(3, three_sites.join(""))
  })
}

const in_the_way =
  "there's already a register in that folder's journal.new. Rename it to journal, or move it away"

test "init doesn't empty a register in journal.new whose journal was cut short" with scenarios {
  with_register(three_sites, () => {
    for path, contents in files_in_net() {
      write_file(
        path.replace("net/journal", "new/journal.new"),
        if path.ends_with("register.0") { contents[..100] } else { contents[..] },
      )
    }

    result = run_command("new init")
    expect result.exit_code == 3 and result.stderr.ends_with("hopreg: {in_the_way}\n")
    expect read_file("new/journal.new/last-revision") == "3\n"
  })
}

test "a journal's missing file isn't replaced with an empty one" with scenarios {
  with_register(three_sites, () => {
    remove_file("net/journal/register.0")
    expect run_command("net show").exit_code == 3
    expect read_file_bytes("net/journal/register.0") is none
  })
}

test "revisions that the owner has abandoned never reappear" with scenarios {
  with_register([chain], () => {
    expect amend("move-channel h2 c1").exit_code == 0
    kept = shown()
    log = read_file_bytes("net/journal/register.0") else []
    for text in ["flip Hill low", "remove-hop h1", "remove-hop h2"] {
      expect amend(text).exit_code == 0
    }

    abandoned = files_in_net()

    write_file("net/journal/register.0", log)
    expect shown_at(1).exit_code == 3
    write_file("net/journal/last-revision", "2\n")
    expect shown_at(3) == failure(2, "there's no revision 3; the latest is 2")

    expect amend("add-site Farm low").stdout == "accepted as revision 3\n"
    third = shown()
    expect amend("add-site Quay low").stdout == "accepted as revision 4\n"
    expect [1, 2, 3].map(revision => shown_at(revision).stdout) == [listing(1, chain), kept, third]
    expect run_command("net work 2").stdout == "from revision 2 to revision 4\n{no_work}"
    expect shown_at(5) == failure(2, "there's no revision 5; the latest is 4")

    // Nor do they if a copy of their history is put back.
    stale = each(2, 3)
    write_file("net/journal/history/{stale}", abandoned["net/journal/history/{stale}"])
    expect shown_at(stale) == history_lost(stale)
  })
}

fn history_lost(revision: Int) -> CommandResult {
  failure(
    3,
    "the register's history is damaged: journal/history/{revision} is missing or isn't the file that was saved, so revision {revision} and earlier ones can't be read",
  )
}

// What an unfinished copy or a bad disk may do to a file.
type Damage = intact | removed | emptied | cut_in_half | end_cut | end_zeroed | byte_inverted

fn damage_file(path: Str, damage: Damage) {
  var bytes = read_file_bytes(path) else panic("it was listed")
  used = (bytes.find_last_where(byte => byte != 0) else 0) + 1  // The log is padded with zeros.
  near_end = max(used - 30, used / 2)  // In the log, this is inside the last record.
  match damage {
    :intact => return
    :removed => return remove_file(path)
    :emptied => bytes.clear()
    :cut_in_half => bytes.truncate(used / 2)
    :end_cut => bytes.truncate(near_end)
    :end_zeroed => for at in near_end..used { bytes[at] = 0 }
    :byte_inverted => bytes[near_end] ^= 0xff
  }

  write_file(path, bytes)
}

fn changes_tried() -> Int { main_host().edit_disk(disk => disk.changes_tried) }

// Runs the command, which mustn't so much as try to change the disk if it reports damage.
fn run_on_damage(command: Str) -> CommandResult {
  before = (files_in_net(), changes_tried())
  result = run_command(command, input: "add-site Quay low")
  if result.stderr.contains("damaged") {
    expect (files_in_net(), changes_tried()) == before
    expect result.stderr.starts_with("hopreg: ")  // The library reports its repairs before that.
  }

  result
}

test "whatever happens to its files, a register is the last accepted one or is refused"
    with scenarios {
  set_time_limit(120s)
  with_register([chain], () => {
    if each(false, true) { expect amend(large_rework()).exit_code == 0 }
    if each(false, true) { expect amend("add-site New low").exit_code == 0 }
    accepted = shown()

    var is_damaged = false
    for path in files_in_net().keys().sorted() {
      if path.contains("/history/") { continue }  // The next test has those.
      damage = each(Damage.all)
      damage_file(path, damage)
      if damage != :intact { is_damaged = true }
    }

    has_lost_log = log_files().all(file => file.is_empty())

    // The first run may repair the files, and that mustn't hide the loss from the second.
    for _ in 0..2 {
      result = run_on_damage("net show")
      if result.exit_code == 0 {
        expect result.stdout == accepted
      } else {
        expect is_damaged and result.exit_code == 3
        expect result.stdout == "" and result.stderr.contains("hopreg: the register is damaged: ")
        for command in ["net site Hill", "net work 0", "net amend", "net amend --dry-run"] {
          expect run_on_damage(command) == result
        }
      }

      // A planner doesn't have the toolchain, and only init may begin a log.
      expect not result.stderr.contains("stet") and not result.stderr.contains("created")
      if has_lost_log { expect result.exit_code == 3 }
    }
  })
}

test "wherever a journal is cut, it's left as it is until the file is put back" with scenarios {
  set_time_limit(120s)
  with_register(three_sites, () => {
    path = "net/journal/register.0"
    whole = read_file_bytes(path) else []
    last_name = whole.find_last('C') else panic("the log has that name")
    write_file(path, whole[..each(0..=last_name)])
    expect run_on_damage("net show").stderr.contains("damaged")

    write_file(path, whole)
    expect shown() == listing(3, three_sites.join(""))
  })
}

test "a register whose history is refused isn't recovered from a crash either" with scenarios {
  with_register(three_sites, () => {
    write_file("net/journal/last-revision", "2\n")
    remove_file("net/journal/history/1")
    expect run_on_damage("net {each("show --at 1", "site A --at 1", "work 1", "work 3 1")}")
      == history_lost(1)
  })
}

test "whatever happens to its history, only the revisions that need it are refused" with scenarios {
  set_time_limit(120s)
  with_register([chain], () => {
    var accepted: List<CommandResult> = [shown_at(0), run_command("net show")]
    for text in ["flip Hill low", large_rework(), "add-site New low"] {
      expect amend(text).exit_code == 0
      accepted.push(run_command("net show"))
    }

    var last_lost = 0
    for revision in 1..=3 {
      path = "net/journal/history/{revision}"
      saved = read_file_bytes(path)
      damage_file(path, each(Damage.all))
      if read_file_bytes(path) != saved { last_lost = revision }
    }

    expect run_command("net show") == accepted[4]
    expect amend("remove-site New").stdout == "accepted as revision 5\n"
    for revision, answer in accepted {
      is_lost = 0 < revision <= last_lost
      expect run_on_damage("net show --at {revision}")
        == if is_lost { history_lost(last_lost) } else { answer }
      expect run_on_damage("net work {revision}").exit_code == if is_lost { 3 } else { 0 }
    }
  })
}

// Each of the two hops is fine alone, and together they close a loop of five.
table Concurrent | arguments: Str  | input: Str {
  first_hop      | "net amend"     | "add-hop h3 Tower East c1"
  second_hop     | "net amend"     | "flip West low\nadd-hop h4 Hill West c1"
  flip           | "net amend"     | "flip Hill low"
  sheet          | "net site Hill" | ""
  work_list      | "net work 1"    | ""
}

test "two commands at once act as if one ran after the other" with scenarios {
  first = each(Concurrent.first_hop, Concurrent.sheet, Concurrent.work_list)
  second = each(Concurrent.second_hop, Concurrent.flip, Concurrent.sheet)
  with_register([chain], () => {
    expect amend("add-site East low\nadd-site West high\nadd-hop h5 East West c1").exit_code == 0
    check_concurrent(
      first.arguments,
      second.arguments,
      reads: old_and_new,
      first_input: first.input,
      second_input: second.input,
    )
  })
}

test "init and another command at once act as if one ran after the other" with scenarios {
  with_machine(files: [("chain", chain)], () => {
    check_concurrent("net init", each("net init", "net amend chain", "net show"), reads: [
      "net show",
    ])
  })
}

// Moving FOLDER while a command is running.

type Swap = moved | replaced | relinked

// Makes net/ anew with these files, as a link to old/ if it's to be relinked, and other/ with its.
fn set_up(swap: Swap, own: Map<Text, List<u8>>, others: Map<Text, List<u8>>) {
  main_host().run_function(() => {
    for folder in ["net", "old", "other"] { io.remove_tree("./{folder}") }
    io.make_private_folders("other")
    io.make_private_folders(if swap == :relinked { "old" } else { "net" })
    if swap == :relinked { file_details.make_symlink("old", "net") }
  })

  for path, contents in own {
    write_file(if swap == :relinked { path.replace("net/", "old/") } else { path }, contents)
  }

  for path, contents in others { write_file(path.replace("net/", "other/"), contents) }
}

// After this, what net/ had is in old/.
fn Swap.make(self) {
  main_host().run_function(() => {
    if self == :relinked { io.remove("net") } else { io.rename("net", "old") }
    if self == :replaced { io.rename("other", "net") }
    if self == :relinked { file_details.make_symlink("other", "net") }
  })
}

// All that can be seen of the name net, and of what it leads to.
fn under_name() -> (Map<Text, List<u8>>, Map<Text, List<u8>>, List<Text>?) {
  names = main_host().run_function(() => {
    if io.exists("net") { some(io.walk("net", _ => true).map(entry => entry.name)) } else { none }
  })

  (files_in_net(), files_in("other"), names)
}

table Running | arguments: Str {
  init        | "net init"
  amendment   | "net amend"
  checkpoint  | "net amend"
  recovery    | "net show --at 1"
}

test "whenever FOLDER is swapped, a command leaves the name alone, and its exit code is honest"
    with scenarios {
  set_time_limit(120s)
  command = each(Running.all)
  swap = each(Swap.all)
  with_register(three_sites, () => {
    var own = files_in_net()
    expect amend("add-site D high").exit_code == 0
    var others = files_in_net()
    if command == :init { (own, others) = (Map(), Map()) }
    if command == :recovery { own["net/journal/last-revision"] = copy "2\n".bytes }
    input = if command == :checkpoint { force_checkpoint() } else { "add-site x low" }

    set_up(:moved, own, others)
    before = shown()
    set_up(:moved, own, others)
    undisturbed = run_command(command.arguments, input: input)
    after = shown()

    // Before the first operation, it's the same as starting the command later.
    var operation = 2
    loop {
      set_up(swap, own, others)
      (result, found) = sim.pause_at_file_operation(
        operation,
        1m,
        () => run_command(command.arguments, input: input),
        _ => {
          swap.make()
          under_name()
        },
      )

      expect under_name() == (found else break)
      expect result == undisturbed or (result.exit_code == 3 and result.stdout == "")
      expect not result.stderr.contains("damaged")
      expect run_command("old show").stdout == if result.exit_code == 0 { after } else { before }
      operation += 1
    }

    expect operation > 20
  })
}

test "an amendment that's still being typed isn't given to another register" with scenarios {
  with_register(three_sites, () => {
    files = files_in_net()
    swap = each(Swap.all)
    set_up(swap, files, files)
    process = start_command("net amend")
    process.type_text("add-site D high\n")
    scenarios.wait(1s)

    swap.make()
    found = under_name()
    process.close_input()
    expect process.wait_for_exit(1m) == 3
    expect under_name() == found
      and run_command("old show").stdout == listing(3, three_sites.join(""))
  })
}

// The register starts with two channels, six sites, and the hops 0-1, 1-2 and 3-4.
fn first_model() -> Model {
  var model = Model {}
  _ = model.make(:add_channel(0, 17_703_125_000, 1_010_000_000))
  _ = model.make(:add_channel(1, 17_730_000_000, 1_010_000_001))
  for site in 0..6 { _ = model.make(:add_site(site, site % 2 == 0)) }
  for step in [Step.add_hop(0, 0, 1), :add_hop(1, 1, 2), :add_hop(2, 3, 4)] { _ = model.make(step) }
  model
}

fn is_rejected_for(result: CommandResult, reasons: [Text]) -> Bool {
  reasons.any(reason => result == failure(1, "rejected: {reason}"))
}

fn compare_with_model(history: [List<Step>]) {
  with_machine(() => {
    var accepted = first_model(), revision = 1
    var revisions: List<Model> = [Model {}, accepted]
    expect run_command("net init").exit_code == 0 and amend(accepted.listing()).exit_code == 0

    for steps in history {
      var proposed = copy accepted, text = "", written = List<Written>()
      for step in steps {
        sides_before = proposed.is_high
        lines = proposed.make(step)
        text += lines
        for line in lines.lines() {
          // A join may begin with a line that removes the hop, which turns nothing over.
          is_high = if line.starts_with("remove-hop") { sides_before } else { proposed.is_high }
          written.push(Written { line, is_high })
        }
      }

      tried = run_command("net amend --dry-run", input: text)
      signed_off = run_command("net amend --dry-run --work --after {revision}", input: text)
      result = amend(text)
      work_list = if tried.exit_code == 0 { accepted.work_to(proposed) } else { "" }
      expect signed_off == CommandResult { ..tried, stdout: tried.stdout + work_list }
      if not result.stdout.starts_with("accepted") { expect tried == result }

      match proposed.verdict(written) {
        :accepted if proposed == accepted => expect result
          == CommandResult { stdout: "nothing to change in revision {revision}\n" }
        :accepted => {
          flips = proposed.flips_since(accepted)
          expect tried
            == CommandResult { stdout: "would be accepted after revision {revision}\n{flips}" }
          revision += 1
          expect result == CommandResult { stdout: "accepted as revision {revision}\n{flips}" }
          accepted = proposed
          revisions.push(accepted)
        }
        :lacks_site_or_channel => expect is_rejected_for(result, proposed.gap_reasons())
        :rejected(reason) => expect is_rejected_for(result, [reason])
        :needs_flip => expect is_rejected_for(result, proposed.flip_reasons())
        :forced_by_loop =>
          expect result.exit_code == 1 and proposed.has_loop(result.stderr.lines()[1..])
      }

      power_loss()
      expect shown() == listing(revision, accepted.listing())
      for site in 0..6 {
        expect run_command("net site s{site}") == sheet_of(accepted, site, revision)
      }
    }

    compare_past_with_model(revisions)
  })
}

fn sheet_of(model: Model, site: Site, revision: Int) -> CommandResult {
  match model.sheet(site, revision) {
    some(sheet) => CommandResult { stdout: sheet }
    none => failure(2, "there's no site s{site}")
  }
}

fn compare_past_with_model(revisions: [Model]) {
  for revision, model in revisions {
    expect shown_at(revision) == CommandResult { stdout: listing(revision, model.listing()) }
    for site in 0..6 {
      expect run_command("net site s{site} --at {revision}") == sheet_of(model, site, revision)
    }

    for to, other in revisions {
      heading = "from revision {revision} to revision {to}\n"
      expect run_command("net work {revision} {to}")
        == CommandResult { stdout: heading + model.work_to(other) }

      site = Site.of((revision + to) % 6) else panic("it's in range")
      expect run_command("net work {revision} {to} --site s{site}")
        == if model.is_high.has(site) or other.is_high.has(site) {
          CommandResult { stdout: heading + model.work_to(other, [site]) }
        } else {
          failure(2, "there's no site s{site}")
        }
    }
  }
}

type History = List<List<Step>> where it.size <= 12

test "any history of amendments matches the model" (history: History) with scenarios {
  compare_with_model(history)
}

// A missing site or channel hides any conflict, so these histories keep them all.
test "any history of hops and flips matches the model" (history: History) with scenarios {
  compare_with_model(
    history.map(
      steps => steps.filter(
        step => step is :add_hop(_, _, _)
          | :join_hop(_, _, _)
          | :remove_hop(_)
          | :move(_, _)
          | :flip(_)
          | :flip_to_same_side(_)
      )
    )
  )
}

// Here flips meet each other often, while sites are replaced and hops come and go.
test "any amendment that's mostly flips matches the model" (seed: Int) with scenarios {
  var rng = random.new(seed), history = List<List<Step>>()
  for _ in 0..4 {
    var steps = List<Step>()
    for _ in 0..rng.below(8) {
      site = rng.below(6)
      steps.push(match rng.below(8) {
        0 => :add_site(site, rng.below(2) == 0)
        1 => :remove_hop(rng.below(4))
        2 => :add_hop(rng.below(4), site, (site + 1) % 6)
        3 => :flip_to_same_side(site)
        else => :flip(site)
      })
    }

    history.push(steps)
  }

  compare_with_model(history)
}

// Here joins meet flips and each other, while groups are split and conflicts wait to be mended.
test "any amendment that's mostly joins matches the model" (seed: Int) with scenarios {
  var rng = random.new(seed), history = List<List<Step>>()
  for _ in 0..4 {
    var steps = List<Step>()
    for _ in 0..rng.below(8) {
      site = rng.below(6)
      other = (site + 1 + rng.below(5)) % 6
      steps.push(match rng.below(9) {
        0 => :add_site(site, rng.below(2) == 0)
        1 | 2 => :remove_hop(rng.below(5))
        3 => :add_hop(rng.below(5), site, other)
        4 => :flip(site)
        else => :join_hop(rng.below(5), site, other)
      })
    }

    history.push(steps)
  }

  compare_with_model(history)
}

// Generated frequencies are seldom equal, so in these histories every pair is drawn from 1 to 5 Hz.
test "any history with overlapping pairs matches the model" (seed: Int) with scenarios {
  var rng = random.new(seed), history = List<List<Step>>()
  for _ in 0..4 {
    var steps = List<Step>()
    for channel in 0..3 {
      steps.push(:add_channel(channel, 1 + rng.below(3), 1 + rng.below(2)))
    }

    for _ in 0..rng.below(6) {
      hop = rng.below(8)
      steps.extend([
        :add_hop(hop, 2 * rng.below(3), 2 * rng.below(3) + 1),
        :move(hop, rng.below(3)),
      ])
    }

    history.push(steps)
  }

  compare_with_model(history)
}

test "an amendment that only edits the band plan, or only the sites, is kept" with scenarios {
  compare_with_model([
    [:add_channel(2, 18_000_000_000, 1)],
    [:add_channel(0, 17_703_125_001, 1_009_999_999)],
    [:add_channel(0, 17_703_125_001, 1_010_000_000)],
    [:remove_channel(1)],
    [:remove_channel(0)],
    [:add_site(5, true)],
    [:remove_site(5)],
    [:add_site(5, false)],
    [:add_site(4, false)],
    [:add_site(4, false), :add_site(3, true)],
    [:remove_site(4)],
  ])
}

// Generated histories seldom close a long loop, so this tries every way to.
test "every new hop matches the model, before and after the networks are joined" with scenarios {
  first = Site.of(each(0..6)) else panic("it's in range")
  second = Site.of(each(0..6)) else panic("it's in range")
  hop = Step.add_hop(3, first, second)
  compare_with_model([
    [hop],
    [:remove_hop(3), :add_hop(4, 2, 3)],
    [hop],
    [hop, :flip(second)],
    [:move(0, 1), :flip(first)],
  ])
}

test "every join matches the model, alone, after a flip and after a removal" with scenarios {
  first = Site.of(each(0..6)) else panic("it's in range")
  second = Site.of(each(0..6)) else panic("it's in range")
  join = Step.join_hop(3, first, second)
  compare_with_model([
    [join],
    [:remove_hop(3), :flip(first), join],
    [:remove_hop(3), :flip(second)],
    [:remove_hop(0), join],
  ])
}
