// These tests run the real main on a simulated machine.
import file_details
import io
import random
import sim
import server/scenarios {
  CommandResult, check_all_or_nothing, check_concurrent, main_host, power_loss, read_file,
  read_file_bytes, remove_file, run_command, set_disk_fault, start_command, write_file,
}

import ./model { Model, Site, Step, Written }

pub const chain = """
  add-channel c1 17727.5 18737.5
  add-channel c2 17755 18765
  add-site Hill high
  add-site Mill low
  add-site Tower high
  add-hop h1 Hill Mill c1
  add-hop h2 Mill Tower c2

  """

pub fn amend(text: Str) -> CommandResult { run_command("net amend", input: text) }

pub fn shown() -> Text { run_command("net show").stdout }

pub fn listing(revision: Int, changes: Str) -> Text {
  "# revision {revision}\nbegin\n{changes}end\n"
}

pub fn failure(exit_code: Int, message: Str) -> CommandResult {
  CommandResult { exit_code, stderr: "hopreg: {message}\n" }
}

// Runs the scene on a machine that has these files, and no register.
pub fn with_machine(files: [(Str, [u8])] = [], scene: fn()) {
  scenarios.run(main, autostart: false, files: files, scene)
}

// Runs the scene with a register in net/ that has a revision for each of the amendments.
pub fn with_register(amendments: [Str], scene: fn()) {
  with_machine(() => {
    expect run_command("net init") == CommandResult { stdout: "created an empty register\n" }
    for index, text in amendments {
      expect amend(text) == CommandResult { stdout: "accepted as revision {index + 1}\n" }
    }

    scene()
  })
}

// A line that's long enough for its amendment to be followed by a checkpoint.
pub fn force_checkpoint() -> Text { "add-site {"x".repeat(17_000)} low" }

// The high half of c1 is the low half of c2.
pub const overlapping = """
  add-channel c1 17727.5 18737.5
  add-channel c2 18737.5 19747.5
  add-site Farm high
  add-site Hill high
  add-site Mill low
  add-site Tower low
  add-hop h1 Hill Mill c1
  add-hop h2 Farm Tower c2

  """

pub fn shown_at(revision: Int) -> CommandResult { run_command("net show --at {revision}") }

pub fn out_of_date(planned_after: Str, latest: Int) -> CommandResult {
  failure(
    1,
    "rejected: it was planned after revision {planned_after}, but the register is at revision {latest}",
  )
}

pub const no_work = "0 to remove, 0 to retune, 0 to install\n"

pub const rework = "add-site Farm high\nadd-hop h3 Tower Farm c1\nflip Tower low\nremove-hop h1"

pub const old_and_new: List<Text> = ["net show", "net show --at 1"]

// This one is large enough to be followed by a checkpoint.
pub fn large_rework() -> Text { "{rework}\n{force_checkpoint()}" }

pub fn log_files() -> List<List<u8>> {
  ["net/journal/register.0", "net/journal/register.1"].map(path => read_file_bytes(path) else [])
}

pub fn files_in(folder: Str) -> Map<Text, List<u8>> {
  var files = main_host().edit_disk(disk => disk.files)
  files.retain((path, _) => path.starts_with("{folder}/"))
  files
}

pub fn files_in_net() -> Map<Text, List<u8>> { files_in("net") }

// These are three amendments, so the register has a history.
pub const three_sites: List<Str> = ["add-site A high\n", "add-site B high\n", "add-site C high\n"]

// Moving FOLDER while a command is running.

type Swap = moved | replaced | relinked

// Makes net/ anew with these files, as a link to old/ if it's to be relinked, and other/ with its.
fn set_up(swap: Swap, own: Map<Text, List<u8>>, others: Map<Text, List<u8>>) {
  main_host().run_function(() => {
    for folder in ["net", "old", "other"] { io.remove_tree("./{folder}") }
    io.make_private_folders("other")
    io.make_private_folders(if swap == :relinked { "old" } else { "net" })
    if swap == :relinked { file_details.make_symlink("old", "net") }
  })

  for path, contents in own {
    write_file(if swap == :relinked { path.replace("net/", "old/") } else { path }, contents)
  }

  for path, contents in others { write_file(path.replace("net/", "other/"), contents) }
}

// After this, what net/ had is in old/.
fn Swap.make(self) {
  main_host().run_function(() => {
    if self == :relinked { io.remove("net") } else { io.rename("net", "old") }
    if self == :replaced { io.rename("other", "net") }
    if self == :relinked { file_details.make_symlink("other", "net") }
  })
}

// All that can be seen of the name net, and of what it leads to.
fn under_name() -> (Map<Text, List<u8>>, Map<Text, List<u8>>, List<Text>?) {
  names = main_host().run_function(() => {
    if io.exists("net") { some(io.walk("net", _ => true).map(entry => entry.name)) } else { none }
  })

  (files_in_net(), files_in("other"), names)
}

table Running | arguments: Str {
  init        | "net init"
  amendment   | "net amend"
  checkpoint  | "net amend"
  recovery    | "net show --at 1"
}

test "whenever FOLDER is swapped, a command leaves the name alone, and its exit code is honest"
    with scenarios {
  set_time_limit(120s)
  command = each(Running.all)
  swap = each(Swap.all)
  with_register(three_sites, () => {
    var own = files_in_net()
    expect amend("add-site D high").exit_code == 0
    var others = files_in_net()
    if command == :init { (own, others) = (Map(), Map()) }
    if command == :recovery { own["net/journal/last-revision"] = copy "2\n".bytes }
    input = if command == :checkpoint { force_checkpoint() } else { "add-site x low" }

    set_up(:moved, own, others)
    before = shown()
    set_up(:moved, own, others)
    undisturbed = run_command(command.arguments, input: input)
    after = shown()

    // Before the first operation, it's the same as starting the command later.
    var operation = 2
    loop {
      set_up(swap, own, others)
      (result, found) = sim.pause_at_file_operation(
        operation,
        1m,
        () => run_command(command.arguments, input: input),
        _ => {
          swap.make()
          under_name()
        },
      )

      expect under_name() == (found else break)
      expect result == undisturbed or (result.exit_code == 3 and result.stdout == "")
      expect not result.stderr.contains("damaged")
      expect run_command("old show").stdout == if result.exit_code == 0 { after } else { before }
      operation += 1
    }

    expect operation > 20
  })
}

test "an amendment that's still being typed isn't given to another register" with scenarios {
  with_register(three_sites, () => {
    files = files_in_net()
    swap = each(Swap.all)
    set_up(swap, files, files)
    process = start_command("net amend")
    process.type_text("add-site D high\n")
    scenarios.wait(1s)

    swap.make()
    found = under_name()
    process.close_input()
    expect process.wait_for_exit(1m) == 3
    expect under_name() == found
      and run_command("old show").stdout == listing(3, three_sites.join(""))
  })
}

// The register starts with two channels, six sites, and the hops 0-1, 1-2 and 3-4.
fn first_model() -> Model {
  var model = Model {}
  _ = model.make(:add_channel(0, 17_703_125_000, 1_010_000_000))
  _ = model.make(:add_channel(1, 17_730_000_000, 1_010_000_001))
  for site in 0..6 { _ = model.make(:add_site(site, site % 2 == 0)) }
  for step in [Step.add_hop(0, 0, 1), :add_hop(1, 1, 2), :add_hop(2, 3, 4)] { _ = model.make(step) }
  model
}

fn is_rejected_for(result: CommandResult, reasons: [Text]) -> Bool {
  reasons.any(reason => result == failure(1, "rejected: {reason}"))
}

fn compare_with_model(history: [List<Step>]) {
  with_machine(() => {
    var accepted = first_model(), revision = 1
    var revisions: List<Model> = [Model {}, accepted]
    expect run_command("net init").exit_code == 0 and amend(accepted.listing()).exit_code == 0

    for steps in history {
      var proposed = copy accepted, text = "", written = List<Written>()
      for step in steps {
        sides_before = proposed.is_high
        lines = proposed.make(step)
        text += lines
        for line in lines.lines() {
          // A join may begin with a line that removes the hop, which turns nothing over.
          is_high = if line.starts_with("remove-hop") { sides_before } else { proposed.is_high }
          written.push(Written { line, is_high })
        }
      }

      tried = run_command("net amend --dry-run", input: text)
      signed_off = run_command("net amend --dry-run --work --after {revision}", input: text)
      result = amend(text)
      work_list = if tried.exit_code == 0 { accepted.work_to(proposed) } else { "" }
      expect signed_off == CommandResult { ..tried, stdout: tried.stdout + work_list }
      if not result.stdout.starts_with("accepted") { expect tried == result }

      match proposed.verdict(written) {
        :accepted if proposed == accepted => expect result
          == CommandResult { stdout: "nothing to change in revision {revision}\n" }
        :accepted => {
          flips = proposed.flips_since(accepted)
          expect tried
            == CommandResult { stdout: "would be accepted after revision {revision}\n{flips}" }
          revision += 1
          expect result == CommandResult { stdout: "accepted as revision {revision}\n{flips}" }
          accepted = proposed
          revisions.push(accepted)
        }
        :lacks_site_or_channel => expect is_rejected_for(result, proposed.gap_reasons())
        :rejected(reason) => expect is_rejected_for(result, [reason])
        :needs_flip => expect is_rejected_for(result, proposed.flip_reasons())
        :forced_by_loop =>
          expect result.exit_code == 1 and proposed.has_loop(result.stderr.lines()[1..])
      }

      power_loss()
      expect shown() == listing(revision, accepted.listing())
      for site in 0..6 {
        expect run_command("net site s{site}") == sheet_of(accepted, site, revision)
      }
    }

    compare_past_with_model(revisions)
  })
}

fn sheet_of(model: Model, site: Site, revision: Int) -> CommandResult {
  match model.sheet(site, revision) {
    some(sheet) => CommandResult { stdout: sheet }
    none => failure(2, "there's no site s{site}")
  }
}

fn compare_past_with_model(revisions: [Model]) {
  for revision, model in revisions {
    expect shown_at(revision) == CommandResult { stdout: listing(revision, model.listing()) }
    for site in 0..6 {
      expect run_command("net site s{site} --at {revision}") == sheet_of(model, site, revision)
    }

    for to, other in revisions {
      heading = "from revision {revision} to revision {to}\n"
      expect run_command("net work {revision} {to}")
        == CommandResult { stdout: heading + model.work_to(other) }

      site = Site.of((revision + to) % 6) else panic("it's in range")
      expect run_command("net work {revision} {to} --site s{site}")
        == if model.is_high.has(site) or other.is_high.has(site) {
          CommandResult { stdout: heading + model.work_to(other, [site]) }
        } else {
          failure(2, "there's no site s{site}")
        }
    }
  }
}

type History = List<List<Step>> where it.size <= 12

test "any history of amendments matches the model" (history: History) with scenarios {
  compare_with_model(history)
}

// A missing site or channel hides any conflict, so these histories keep them all.
test "any history of hops and flips matches the model" (history: History) with scenarios {
  compare_with_model(
    history.map(
      steps => steps.filter(
        step => step is :add_hop(_, _, _)
          | :join_hop(_, _, _)
          | :remove_hop(_)
          | :move(_, _)
          | :flip(_)
          | :flip_to_same_side(_)
      )
    )
  )
}

// Here flips meet each other often, while sites are replaced and hops come and go.
test "any amendment that's mostly flips matches the model" (seed: Int) with scenarios {
  var rng = random.new(seed), history = List<List<Step>>()
  for _ in 0..4 {
    var steps = List<Step>()
    for _ in 0..rng.below(8) {
      site = rng.below(6)
      steps.push(match rng.below(8) {
        0 => :add_site(site, rng.below(2) == 0)
        1 => :remove_hop(rng.below(4))
        2 => :add_hop(rng.below(4), site, (site + 1) % 6)
        3 => :flip_to_same_side(site)
        else => :flip(site)
      })
    }

    history.push(steps)
  }

  compare_with_model(history)
}

// Here joins meet flips and each other, while groups are split and conflicts wait to be mended.
test "any amendment that's mostly joins matches the model" (seed: Int) with scenarios {
  var rng = random.new(seed), history = List<List<Step>>()
  for _ in 0..4 {
    var steps = List<Step>()
    for _ in 0..rng.below(8) {
      site = rng.below(6)
      other = (site + 1 + rng.below(5)) % 6
      steps.push(match rng.below(9) {
        0 => :add_site(site, rng.below(2) == 0)
        1 | 2 => :remove_hop(rng.below(5))
        3 => :add_hop(rng.below(5), site, other)
        4 => :flip(site)
        else => :join_hop(rng.below(5), site, other)
      })
    }

    history.push(steps)
  }

  compare_with_model(history)
}

// Generated frequencies are seldom equal, so in these histories every pair is drawn from 1 to 5 Hz.
test "any history with overlapping pairs matches the model" (seed: Int) with scenarios {
  var rng = random.new(seed), history = List<List<Step>>()
  for _ in 0..4 {
    var steps = List<Step>()
    for channel in 0..3 {
      steps.push(:add_channel(channel, 1 + rng.below(3), 1 + rng.below(2)))
    }

    for _ in 0..rng.below(6) {
      hop = rng.below(8)
      steps.extend([
        :add_hop(hop, 2 * rng.below(3), 2 * rng.below(3) + 1),
        :move(hop, rng.below(3)),
      ])
    }

    history.push(steps)
  }

  compare_with_model(history)
}

test "an amendment that only edits the band plan, or only the sites, is kept" with scenarios {
  compare_with_model([
    [:add_channel(2, 18_000_000_000, 1)],
    [:add_channel(0, 17_703_125_001, 1_009_999_999)],
    [:add_channel(0, 17_703_125_001, 1_010_000_000)],
    [:remove_channel(1)],
    [:remove_channel(0)],
    [:add_site(5, true)],
    [:remove_site(5)],
    [:add_site(5, false)],
    [:add_site(4, false)],
    [:add_site(4, false), :add_site(3, true)],
    [:remove_site(4)],
  ])
}

// Generated histories seldom close a long loop, so this tries every way to.
test "every new hop matches the model, before and after the networks are joined" with scenarios {
  first = Site.of(each(0..6)) else panic("it's in range")
  second = Site.of(each(0..6)) else panic("it's in range")
  hop = Step.add_hop(3, first, second)
  compare_with_model([
    [hop],
    [:remove_hop(3), :add_hop(4, 2, 3)],
    [hop],
    [hop, :flip(second)],
    [:move(0, 1), :flip(first)],
  ])
}

test "every join matches the model, alone, after a flip and after a removal" with scenarios {
  first = Site.of(each(0..6)) else panic("it's in range")
  second = Site.of(each(0..6)) else panic("it's in range")
  join = Step.join_hop(3, first, second)
  compare_with_model([
    [join],
    [:remove_hop(3), :flip(first), join],
    [:remove_hop(3), :flip(second)],
    [:remove_hop(0), join],
  ])
}
