pub module

// The planner's commands. Each returns what to print, so that the register isn't locked while a
// slow reader takes the output.

import io
import checker/clashes { find_clash, has_no_clash }
import checker/network { Name }
import checker/radios { radios_at }
import checker/register { Register, check, is_sound }
import checker/work { work_between }
import store/creation
import store/errors { StoreError }
import store/folders
import store/inspection { Inspection, inspect }
import store/journal
import store/past
import store/recovery
import store/revision { Revision }
import ./amendment { Change, Outcome, find_undone_flip }
import ./meaning { is_amended, keeps_flips }
import ./numeral { Numeral }
import ./report
import ./syntax { BadLine, Line, NotUtf8 }

// Settling may write to a register, so it's left to the one function that knows when that's safe.
claim never uses recovery.settle except [look_up]

pub table Status | exit_code: u8 {
  rejected       | 1
  bad_input      | 2
  store_failed   | 3
  unconfirmed    | 4  // An amendment may have been accepted.
}

pub data Failure { status: Status, message: Text }

pub fn init(folder: Path) -> Text {
  creation.create(folder)
  "created an empty register\n"
}

pub fn amend(
  folder: Path,
  file: Path?,
  is_dry_run: Bool,
  lists_work: Bool,
  planned_after: Numeral?,
) -> Text {
  // The amendment is read from the file, and the register from the folder, once each.
  claim before read_amendment(from) { from == file and not read_amendment called }
  claim before journal.open(from, _) { from == folder and not journal.open called }

  // Reading may take any time, so the folder is the one that had the name before that.
  claim before read_amendment(_) { folders.hold called }
  claim before journal.open(_, held) {
    any folders.hold(from) returned early { from == folder and identical(held, early) }
  }

  // What's saved is the register that was opened, with all of the changes that were read.
  claim before journal.Journal.accept(into, next) {
    any read_amendment(_) returned lines {
      any journal.open(_, _) returned opened {
        identical(into, opened)
          and is_amended(opened.latest.register.network, changes_of(lines), next.network)
      }
    }
  }

  // In it, each site that was flipped by name is on the side that was last asked for.
  claim before journal.Journal.accept(_, next) {
    any read_amendment(_) returned lines { keeps_flips(changes_of(lines), next.network) }
  }

  // With `--after N`, it's only saved on top of revision N, and so as revision N + 1.
  claim before journal.Journal.accept(into, _) { is_up_to_date(planned_after, into.latest.number) }

  // The work that it lists leads from the register that was opened to the one that's proposed.
  claim before report.work_list(tasks) {
    any propose(current, _) returned next {
      tasks == work_between(current, next)
        and any journal.open(_, _) returned opened { identical(current, opened.latest.register) }
    }
  }

  // It succeeds for every sound amendment that isn't out of date, unless the store fails. It has
  // then saved the amendment, unless that changes nothing or this is a dry run.
  claim succeeds
    == (any read_amendment(_) returned lines {
      any journal.open(_, _) returned opened {
        is_up_to_date(planned_after, opened.latest.number)
          and is_acceptable(opened.latest.register, lines)
      }
    } and journal.Journal.accept never failed)

  claim if fails { read_amendment failed _ or journal.open called }
  claim if succeeds and not is_dry_run {
    any read_amendment(_) returned lines {
      any journal.open(_, _) returned opened {
        amendment.draft(opened.latest.register.network, changes_of(lines)) returns whole
          and (whole.network == opened.latest.register.network)
            == (journal.Journal.accept never called)
      }
    }
  }

  // It saves at most once, and not at all for a rejection, bad input or a dry run.
  claim if fails Failure { .. } { journal.Journal.accept never called }
  claim journal.Journal.accept.calls.size <= 1
  claim if is_dry_run { journal.Journal.accept never called }
  claim never uses files except [files.read, folders.hold, journal.open, journal.Journal.accept]

  early = folders.hold(folder)
  lines = read_amendment(file)
  var saved = journal.open(folder, early)
  Revision { number, register: current, .. } = saved.latest
  if planned_after is some(planned) and numeral.value(planned) != number {
    fail rejection(report.out_of_date(planned, number))
  }

  next = propose(current, lines)
  work_list = if lists_work { report.work_list(work_between(current, next)) } else { "" }
  if next.network == current.network {
    return "nothing to change in revision {number}\n{work_list}"
  }

  flips = report.flips(current.network, next.network)
  if is_dry_run {
    return "would be accepted after revision {number}\n{flips}{work_list}"
  }

  saved.accept(next)
  "accepted as revision {saved.latest.number}\n{flips}{work_list}"
}

pub fn show(folder: Path, at: Numeral?) -> Text {
  Lookup { wanted, is_settled, .. } = look_up(folder, at)
  "{report.caution(is_settled)}# revision {wanted.number}\n"
    + syntax.network_text(wanted.register.network)
}

pub fn site(folder: Path, word: Str, at: Numeral?) -> Text {
  // The sheet ends with the table of that site's radios, in the register that was read.
  claim before report.radio_table(radios) {
    any look_up(from, asked, _) returned found {
      from == folder
        and asked == at
        and Name.of(word) is some(name)
        and radios == radios_at(found.wanted.register, name)
    }
  }

  claim if succeeds {
    last report.radio_table returned table and result.ends_with(table)
  }

  name = site_name(word)
  Lookup { wanted, is_settled, .. } = look_up(folder, at)
  side = wanted.register.network.sites.get(name) else fail no_site(name)
  "{report.caution(is_settled)}{name} transmits {side.name} in revision {wanted.number}\n"
    + report.radio_table(radios_at(wanted.register, name))
}

pub fn list_work(folder: Path, from: Numeral, to: Numeral?, word: Text?) -> Text {
  // The answer ends with the work from the first revision that was read to the second.
  claim before report.work_list(tasks) {
    any look_up(read_from, at, since) returned found {
      read_from == folder
        and since == from
        and at == to
        and found.baseline is some(start)
        and tasks == work_between(
          start.register,
          found.wanted.register,
          if word is some(given) { Name.of(given) } else { none },
        )
    }
  }

  claim if succeeds {
    last report.work_list returned list and result.ends_with(list)
  }

  only_site: Name? = if word is some(given) { site_name(given) } else { none }
  Lookup { wanted: end, baseline, is_settled } = look_up(folder, to, since: from)
  start = baseline else never
  if only_site is some(name)
      and not start.register.network.sites.has(name)
      and not end.register.network.sites.has(name) {
    fail no_site(name)
  }

  "{report.caution(is_settled)}from revision {start.number} to revision {end.number}\n"
    + report.work_list(work_between(start.register, end.register, only_site))
}

fn site_name(word: Str) -> Name fails Failure {
  Name.of(word) else fail Failure { status: :bad_input, message: "that isn't a site's name" }
}

fn no_site(name: Name) -> Failure {
  Failure { status: :bad_input, message: report.mistake(:not_found(:site, name)) }
}

data Lookup {
  wanted: Revision,
  baseline: Revision?,  // The revision to compare it with, if one was asked for.
  // If this is false, the last amendment may be one whose run crashed, which a power cut could
  // still take back.
  is_settled: Bool,
}

// Reads the revision `at`, or else the latest, and the revision `since` if that's given.
fn look_up(folder: Path, at: Numeral?, since: Numeral? = none) -> Lookup
    fails Failure | StoreError {
  claim if succeeds {
    any inspect(from, _, _) returned found {
      from == folder
        and is_found(result.wanted, at, found.latest)
        and (result.baseline is none) == (since is none)
        and if result.baseline is some(baseline) { is_found(baseline, since, found.latest) }
    }
  }

  // Settling may write, so it comes after all that could find damage.
  claim if succeeds { recovery.settle returned result.is_settled }
  claim if fails and recovery.settle called {
    fails StoreError.changed or fails StoreError.not_opened(_)
  }

  claim never uses files except [files.read, inspect, past.rewind, recovery.settle]

  Inspection { latest, turn } = inspect(folder, :reading)
  start: Int? = if since is none { none } else { kept_revision(latest, since) }
  end = kept_revision(latest, at)

  // The later revision comes first, so that one pass back through the history finds both.
  later = past.rewind(turn, latest, max(start else end, end))
  (wanted, baseline): (Revision, Revision?) = match start {
    none => (later, none)
    some(number) if number <= end => (later, some(past.rewind(turn, later, number)))
    some(_) => (past.rewind(turn, later, end), some(later))
  }

  Lookup { wanted, baseline, is_settled: recovery.settle(turn) }
}

// It has the number that was asked for, and if that's the latest, the register that was read.
spec fn is_found(found: Revision, at: Numeral?, latest: Revision) -> Bool {
  is_asked_for(found.number, at, latest)
    and (found.number != latest.number or identical(found.register, latest.register))
}

fn kept_revision(latest: Revision, at: Numeral?) -> Int fails Failure {
  claim if succeeds { is_asked_for(result, at, latest) }

  asked = at else return latest.number
  if numeral.value(asked) is some(revision) and revision <= latest.number {
    if revision == 0 or revision >= latest.earliest() { return revision }
    fail Failure { status: :bad_input, message: report.not_kept(revision, latest.earliest()) }
  }

  fail Failure { status: :bad_input, message: report.no_revision(asked, latest.number) }
}

spec fn is_asked_for(revision: Int, at: Numeral?, latest: Revision) -> Bool {
  revision == if at is some(asked) { value_of_digits(asked, 10) } else { latest.number }
}

fn read_amendment(file: Path?) -> List<Line> fails Failure {
  contents = io.reader_or_stdin(file).read_all() catch e {
    fail Failure { status: :bad_input, message: "{e.unquoted()}" }
  }

  syntax.parse(contents) catch e {
    message = match e {
      BadLine(bad) => bad.message()
      NotUtf8(_) => "the amendment isn't UTF-8"
    }

    fail Failure { status: :bad_input, message }
  }
}

fn propose(current: Register, lines: [Line]) -> Register fails Failure {
  claim succeeds == is_acceptable(current, lines)
  claim if succeeds {
    identical(result.network, amendment.draft(current.network, changes_of(lines)).network)
  }

  claim if fails Failure { status, .. } { status == :rejected }

  changes = lines.map(line => line.change)
  Outcome { network: proposed, side_set_by } = amendment.draft(current.network, changes) catch bad {
    fail rejection("line {lines[bad.index].number}: {report.mistake(bad.mistake)}")
  }

  next = check(proposed) catch violation { fail rejection(report.violation(violation, proposed)) }
  if find_undone_flip(changes, next.network) is some(index) {
    :flip(name, side) = changes[index] else panic("it found a flip")
    fail rejection(
      report.undone_flip(lines[index].number, name, side, lines[side_set_by[name]].number)
    )
  }

  if find_clash(next) is some(clash) { fail rejection(report.clash(clash)) }
  next
}

spec fn is_up_to_date(planned_after: Numeral?, latest: Int) -> Bool {
  if planned_after is some(planned) { value_of_digits(planned, 10) == latest }
}

// All of the changes can be made, and they leave a network that keeps the rules.
spec fn is_acceptable(current: Register, lines: [Line]) -> Bool {
  amendment.draft(current.network, changes_of(lines)) returns whole
    and is_sound(whole.network)
    and keeps_flips(changes_of(lines), whole.network)
    and has_no_clash(whole.network)
}

spec fn changes_of(lines: [Line]) -> List<Change> { lines.map(line => line.change) }

fn rejection(reason: Str) -> Failure {
  Failure { status: :rejected, message: "rejected: {reason}" }
}

// Runs a command, prints its answer or its failure, and returns the exit code.
pub fn finish(run: fn() -> Text fails Failure | StoreError) -> u8 {
  answer = run() catch e {
    return match e {
      Failure(failure) => complain(failure)
      StoreError(error) => complain(Failure {
        status: if error is :maybe_saved(_) { :unconfirmed } else { :store_failed },
        message: report.store_error(error),
      })
    }
  }

  io.write_stdout(answer) catch e {
    if e.reason is :closed { return Status.unconfirmed.exit_code }  // As after `| head`.
    return complain(Failure {
      status: :unconfirmed,
      message: "done, but the answer was lost: {e.unquoted()}",
    })
  }

  0
}

fn complain(failure: Failure) -> u8 {
  io.print_error("hopreg: {failure.message}")
  failure.status.exit_code
}
