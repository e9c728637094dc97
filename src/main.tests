// What the tests in end_to_end/ share. They run the real main on a simulated machine, and have a
// file for each subject.
import server/scenarios { CommandResult, main_host, read_file_bytes, run_command }

// Running commands on the register in net/.

// Runs the scene on a machine that has these files, and no register.
pub fn with_machine(files: [(Str, [u8])] = [], scene: fn()) {
  scenarios.run(main, autostart: false, files: files, scene)
}

// Runs the scene with a register in net/ that has a revision for each of the amendments.
pub fn with_register(amendments: [Str], scene: fn()) {
  with_machine(() => {
    expect run_command("net init") == CommandResult { stdout: "created an empty register\n" }
    for index, text in amendments {
      expect amend(text) == CommandResult { stdout: "accepted as revision {index + 1}\n" }
    }

    scene()
  })
}

pub fn amend(text: Str) -> CommandResult { run_command("net amend", input: text) }

pub fn shown() -> Text { run_command("net show").stdout }

pub fn shown_at(revision: Int) -> CommandResult { run_command("net show --at {revision}") }

pub fn files_in(folder: Str) -> Map<Text, List<u8>> {
  var files = main_host().edit_disk(disk => disk.files)
  files.retain((path, _) => path.starts_with("{folder}/"))
  files
}

pub fn files_in_net() -> Map<Text, List<u8>> { files_in("net") }

pub fn log_files() -> List<List<u8>> {
  ["net/journal/register.0", "net/journal/register.1"].map(path => read_file_bytes(path) else [])
}

// These show the latest revision and the first, to tell whether a command has changed either.
pub const old_and_new: List<Text> = ["net show", "net show --at 1"]

// Amendments.

pub const chain = """
  add-channel c1 17727.5 18737.5
  add-channel c2 17755 18765
  add-site Hill high
  add-site Mill low
  add-site Tower high
  add-hop h1 Hill Mill c1
  add-hop h2 Mill Tower c2

  """

// The high half of c1 is the low half of c2.
pub const overlapping = """
  add-channel c1 17727.5 18737.5
  add-channel c2 18737.5 19747.5
  add-site Farm high
  add-site Hill high
  add-site Mill low
  add-site Tower low
  add-hop h1 Hill Mill c1
  add-hop h2 Farm Tower c2

  """

// These are three amendments, so the register has a history.
pub const three_sites: List<Str> = ["add-site A high\n", "add-site B high\n", "add-site C high\n"]

// This follows `chain`.
pub const rework = "add-site Farm high\nadd-hop h3 Tower Farm c1\nflip Tower low\nremove-hop h1"

// A line that's long enough for its amendment to be followed by a checkpoint.
pub fn force_checkpoint() -> Text { "add-site {"x".repeat(17_000)} low" }

pub fn large_rework() -> Text { "{rework}\n{force_checkpoint()}" }

// Answers.

pub fn listing(revision: Int, changes: Str) -> Text {
  "# revision {revision}\nbegin\n{changes}end\n"
}

pub fn failure(exit_code: Int, message: Str) -> CommandResult {
  CommandResult { exit_code, stderr: "hopreg: {message}\n" }
}

pub fn out_of_date(planned_after: Str, latest: Int) -> CommandResult {
  failure(
    1,
    "rejected: it was planned after revision {planned_after}, but the register is at revision {latest}",
  )
}

pub const no_work = "0 to remove, 0 to retune, 0 to install\n"
