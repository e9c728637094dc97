// The words of the commands' answers.

import unicode
import checker/clashes { Clash }
import checker/loops { Leg }
import checker/network { Name, Network, Side }
import checker/radios { Radio }
import checker/register { Violation }
import checker/work { Job, Task }
import store/errors { StoreError }
import ./amendment { Mistake }
import ./numeral { Numeral }
import ./syntax { frequency_text, is_written_as }

// A line for each site that changes side, since its radios will have to be retuned.
pub fn flips(before: Network, after: Network) -> Text {
  var text = ""
  for site in after.sites.keys().sorted() {
    side = after.sites[site]
    if before.sites.get(site) == side.opposite() { text.add("{site} flips to {side.name}\n") }
  }

  text
}

// This is part of the answer, so that it stays with a sheet that's handed to a crew.
pub fn caution(is_settled: Bool) -> Text {
  if is_settled { return "" }
  "# The register can't be written, so its last amendment may be unconfirmed.\n"
}

const radio_headings: List<Text> = ["hop", "far site", "channel", "transmit MHz", "receive MHz"]

// The first cells, and then one under each of `radio_headings`.
fn radio_row(first_cells: [Str], radio: Radio) -> List<Text> {
  var row = List<Text>()
  row.reserve(first_cells.size + radio_headings.size)
  for cell in first_cells { row.push(cell) }
  row.push(radio.hop)
  row.push(radio.far_site)
  row.push(radio.channel)
  row.push(frequency_text(radio.transmits))
  row.push(frequency_text(radio.receives))
  row
}

pub fn radio_table(radios: [Radio]) -> Text {
  // Each radio has a row, with its frequencies under the right headings.
  claim before lined_up(rows) {
    rows.size == radios.size + 1
      and rows[0] == ["hop", "far site", "channel", "transmit MHz", "receive MHz"]
      and every i, radio in radios { is_row_for(rows[i + 1], radio) }
  }

  claim if not radios.is_empty() { last lined_up returned table and result == table }

  if radios.is_empty() { return "It has no radios.\n" }

  var rows: List<List<Text>> = [radio_headings]
  for radio in radios { rows.push(radio_row([], radio)) }
  lined_up(rows)
}

spec fn is_row_for(row: [Text], radio: Radio) -> Bool {
  row is [hop, far_site, channel, transmits, receives]
    and hop == radio.hop
    and far_site == radio.far_site
    and channel == radio.channel
    and is_written_as(radio.transmits, transmits)
    and is_written_as(radio.receives, receives)
}

// The number of each job, and then a row for each task.
pub fn work_list(tasks: [Task]) -> Text {
  claim last work_table(listed) returned table and listed == tasks and result.ends_with(table)

  counts = Job.all.map(job => "{tasks.count(task => task.job == job)} to {job.name}").join(", ")
  "{counts}\n{work_table(tasks)}"
}

fn work_table(tasks: [Task]) -> Text {
  // Each task has a row, with its frequencies under the right headings.
  claim before lined_up(rows) {
    rows.size == tasks.size + 1
      and rows[0] == ["site", "job", "hop", "far site", "channel", "transmit MHz", "receive MHz"]
      and every i, task in tasks { is_task_row(rows[i + 1], task) }
  }

  claim if not tasks.is_empty() { last lined_up returned table and result == table }

  if tasks.is_empty() { return "" }

  var rows: List<List<Text>> = [["site", "job"] + radio_headings]
  for task in tasks { rows.push(radio_row([task.site, task.job.name], task.radio)) }
  lined_up(rows)
}

spec fn is_task_row(row: [Text], task: Task) -> Bool {
  row is [site, job, hop, far_site, channel, transmits, receives]
    and site == task.site
    and job == task.job.name
    and hop == task.radio.hop
    and far_site == task.radio.far_site
    and channel == task.radio.channel
    and is_written_as(task.radio.transmits, transmits)
    and is_written_as(task.radio.receives, receives)
}

// Lays the rows out with two spaces between columns. unicode.format_table won't do, since it
// replaces the marks that set a name apart.
fn lined_up(rows: [List<Text>]) -> Text {
  var widths = List.filled(rows[0].size, 0)
  for row in rows {
    for column, cell in row {
      widths[column] = max(widths[column], unicode.display_width(cell))
    }
  }

  var text = ""
  for row in rows {
    for column, cell in row {
      // Without these marks, a display would turn the numbers after the name round with it.
      if cell.chars.any(char => is_right_to_left(char)) {
        text.add("\u{2068}{cell}\u{2069}")
      } else {
        text.add(cell)
      }

      if column < row.size - 1 {
        for _ in unicode.display_width(cell)..widths[column] + 2 { text.push(' ') }
      }
    }

    text.push('\n')
  }

  text
}

// These are Unicode's blocks for right-to-left scripts. A Name can't have its marks for direction.
fn is_right_to_left(char: Char) -> Bool {
  char is '\u{590}'..='\u{8ff}' | '\u{fb1d}'..='\u{fdff}' | '\u{fe70}'..='\u{fefc}'
    | '\u{10800}'..='\u{10fff}' | '\u{1e800}'..='\u{1efff}'
}

pub fn out_of_date(planned_after: Numeral, latest: Int) -> Text {
  "it was planned after revision {numeral.text(planned_after)}, but the register is at revision {latest}"
}

pub fn no_revision(asked: Numeral, latest: Int) -> Text {
  "there's no revision {numeral.text(asked)}; the latest is {latest}"
}

pub fn not_kept(revision: Int, earliest: Int) -> Text {
  "revision {revision} wasn't kept; the earliest is {earliest}"
}

pub fn mistake(reason: Mistake) -> Text {
  match reason {
    :already_exists(kind, name) => "there's already a {kind.name} {name}"
    :not_found(kind, name) => "there's no {kind.name} {name}"
  }
}

pub fn violation(reason: Violation, proposed: Network) -> Text {
  match reason {
    :unknown_channel(hop, channel) =>
      "hop {hop} needs channel {channel}, which wouldn't be in the band plan"
    :unknown_site(hop, site) => "hop {hop} needs site {site}, which wouldn't be in the register"
    :odd_loop(legs) => odd_loop(legs)
    :same_side(name) => {
      hop = proposed.hops[name]
      side = proposed.sites[hop.first]
      other = side.opposite().name
      "hop {name} would join {hop.first} and {hop.second}, which both transmit {side.name}\n"
        + "No loop forces that. To mend it, add `flip {hop.first} {other}` or `flip {hop.second} {other}`."
    }
  }
}

fn odd_loop(legs: [Leg]) -> Text {
  var text = "{legs[0].from} would have to transmit both high and low, "
    + "because of this loop of {legs.size.with_noun("hop", "hops")}:"
  for leg in legs { text.add("\n  {leg.hop}: {leg.from} -> {leg.to}") }
  text
}

pub fn undone_flip(line: Int, site: Name, side: Side, undoing_line: Int) -> Text {
  "line {line} puts {site} {side.name}, but line {undoing_line} would leave it {side.opposite().name}"
}

pub fn clash(reason: Clash) -> Text {
  "{reason.site} would transmit {frequency_text(reason.frequency)} MHz "
    + "on hop {reason.transmitting_hop} and receive it on hop {reason.receiving_hop}"
}

pub fn store_error(reason: StoreError) -> Text {
  match reason {
    :no_register => "there's no register in that folder. `init` creates one"
    :already_created => "there's already a register in that folder"
    :in_the_way => "there's already a register in that folder's journal.new. Rename it to journal, or move it away"
    :files_missing => "the register is damaged: its journal's files are missing"
    :damaged(log_folder) => "the register is damaged: a record in {log_folder} can't be read, so keep the files and restore a backup"
    :emptied => "the register is damaged: its journal is empty"
    :lost_end(found, accepted) => "the register is damaged: its journal ends at revision {found}, but revision {accepted} was accepted\n"
      + way_to_go_on(found)
    :no_receipt(found) => "the register is damaged: journal/last-revision is missing or garbled, so amendments after revision {found} may have been lost\n"
      + way_to_go_on(found)
    :history_lost(revision) => "the register's history is damaged: journal/history/{revision} is missing or isn't the file that was saved, so revision {revision} and earlier ones can't be read"
    :breaks_rules => "the saved register breaks the rules, so it can't be used"
    :unsettled => "the register can't recover from a crash until its disk can be written"
    :changed => "the register's files changed while it was being opened, so try again"
    :not_opened(e) => "the register can't be opened: {e.operator_message()}"
    :not_saved(e) => "nothing was saved: {e.operator_message()}"
    :maybe_saved(e) =>
      "it may or may not have been saved, so look at `show`: {e.operator_message()}"
  }
}

fn way_to_go_on(revision: Int) -> Text {
  "Restore a backup. Or to go on from revision {revision}, run `echo {revision} > FOLDER/journal/last-revision`."
}
