// hopreg: a durable register of microwave hops. This file only reads the command line.
import cli
import planner/command
import planner/numeral { Numeral }
import store/journal

// Only `amend` saves a revision, so its claims cover every one.
claim never uses journal.Journal.accept except [command.amend]

// Keeps a register of microwave hops and their channels in FOLDER.
data Options { folder: cli.File, action: Action }

type Action =
  | init                           // create an empty register
  | amend(file: cli.File?, Amend)  // propose the amendment in FILE, or on standard input
  | show(At)                       // print the register, as an amendment that would build it
  | site(name: Text, At)           // print the settings of a site's radios, for a field crew
  // list the crews' work between two revisions. TO defaults to the latest
  | work(from: Numeral, to: Numeral?, Work)

data Amend {
  dry_run: Bool,    // check it and list the sites that would flip, but don't save it
  work: Bool,       // also list the crews' work for it
  after: Numeral?,  // reject it unless N is the latest revision
}

data At {
  at: Numeral?,  // answer for revision N, and not the latest
}

data Work {
  site: Text?,  // list only this site's work
}

Options is cli.Cli { folder as "FOLDER", action as "COMMAND" }
Amend is cli.Cli { after as "--after N" }
At is cli.Cli { at as "--at N" }
Work is cli.Cli { site as "--site NAME" }

fn main() -> u8 {
  options = cli.read<Options>("hopreg") catch e { return cli.report(e) }
  folder = options.folder.path()
  command.finish(() => match options.action {
    :init => command.init(folder)
    :amend(file, amend) =>
      command.amend(folder, file?.path(), amend.dry_run, amend.work, amend.after)
    :show(past) => command.show(folder, past.at)
    :site(name, past) => command.site(folder, name, past.at)
    :work(from, to, work) => command.list_work(folder, from, to, work.site)
  })
}
