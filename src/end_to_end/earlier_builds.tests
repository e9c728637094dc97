// Registers that earlier builds of the program saved.
import codec
import server/scenarios { CommandResult, read_file_bytes, remove_file, run_command, write_file }
import ../main { amend, failure, force_checkpoint, listing, shown, shown_at, with_machine }

// Runs the scene with a register in net/ that an earlier build left. Its log is in hex.
fn with_earlier_build(hex: Str, last_revision: Int?, scene: fn()) {
  log = codec.from_hex(hex) else panic("it's hex")
  with_machine(files: [("net/journal/register.0", log)], () => {
    if last_revision is some(number) { write_file("net/journal/last-revision", "{number}\n") }
    scene()
  })
}

// The journal that a build with no receipts left, after `init` and `add-site Hill high`.
const journal_without_receipt =
  "0a323138343231333439362031200a0a3132333230323135383520313520c19b52828eb9ddd40083f415d642"
    + "bdbd6060600a0a34373734353339373520353020c10ed684f415d6428eb9bdbd822cc09cf06060822cc09cf0"
    + "606001822cc09cf060624448696c6cc020840a0a33303636333739373439203d3130370a"

test "a register from before there were receipts opens, and is given one" with scenarios {
  with_earlier_build(journal_without_receipt, last_revision: none, () => {
    expect shown() == listing(1, "add-site Hill high\n")
    expect read_file_bytes("net/journal/last-revision") == "1\n".bytes

    // From its next checkpoint on, it can't do without one.
    expect amend(force_checkpoint()).exit_code == 0
    remove_file("net/journal/last-revision")
    expect run_command("net show").exit_code == 3
  })
}

// The journal of a build that allowed clashes. Hill has h1 on c1 of `overlapping`, and h3 on c2.
const journal_with_clash =
  "0a323138343231333439362031200a0a3131373635383430303120313520c19b52838eb9ddd48cd80083f415"
    + "d642bdbd606060010a0a3231323135343734393620353320c10ed684f415d6428eb9bdbd822cc09cf0606442"
    + "633182d02520841ce02ea420041c608fd75c0442633282d02520841c608fd75c041ce0effb4a9904822cc09c"
    + "f06064426831836673257fc090426331444d696c6c4448696c6c426833836673257fc09042633245546f7765"
    + "724448696c6c01822cc09cf060664448696c6cc02084444d696c6cc0d02545546f776572c0d0250a0a333137"
    + "33313831313534203d3231360a"

test "a register that was saved with a clash can be read, and only amended to mend it"
    with scenarios {
  with_earlier_build(journal_with_clash, last_revision: 1, () => {
    expect shown().contains("add-hop h1 Hill Mill c1\nadd-hop h3 Hill Tower c2\n")
    expect run_command("net site Hill").stdout.count("18737.5") == 2

    expect amend(each("", "add-site Farm low"))
      == failure(1, "rejected: Hill would transmit 18737.5 MHz on hop h1 and receive it on hop h3")
    expect amend("flip Hill low")
      == failure(1, "rejected: Hill would transmit 18737.5 MHz on hop h3 and receive it on hop h1")
    expect amend("move-channel h3 c1") == CommandResult { stdout: "accepted as revision 2\n" }
  })
}

// The journal of a build that kept no history. Its three amendments add c1 and Hill, Mill, and h1.
const journal_without_history =
  "0a323138343231333439362031200a0a3131373635383430303120313520c19b52838eb9ddd48cd80083f415"
    + "d642bdbd606060010a0a3139323832343330303120353320c10ed684f415d6428eb9bdbd822cc09cf0606242"
    + "633182d02520841ce02ea420041c608fd75c04822cc09cf0606001822cc09cf060624448696c6cc020840a0a"
    + "323335343335303638312031333120c10ed684f415d6428eb9bdbd822cc09cf06060822cc09cf0606002822c"
    + "c09cf06062444d696c6cc0d0250a0a3135343830303938392031393020c10ed684f415d6428eb9bdbd822cc0"
    + "9cf06060822cc09cf06062426831836673257fc090426331444d696c6c4448696c6c03822cc09cf060600a0a"
    + "34303732353533343033203d3236330a"

test "a register from an earlier build keeps its history from the revision that it has"
    with scenarios {
  with_earlier_build(journal_without_history, last_revision: 3, () => {
    third = run_command("net show")
    expect third.stdout.ends_with("add-hop h1 Hill Mill c1\nend\n")

    for text in ["flip Hill low", force_checkpoint(), "remove-hop h1", ""] {
      expect shown_at(3) == third and shown_at(0).stdout == listing(0, "")
      expect shown_at(2) == failure(2, "revision 2 wasn't kept; the earliest is 3")
      expect run_command("net work 1") == failure(2, "revision 1 wasn't kept; the earliest is 3")
      expect run_command("net work 0 3").stdout.contains("0 to remove, 0 to retune, 2 to install\n")
      expect amend(text).exit_code == 0
    }

    // Losing the history doesn't make it a register that never had any.
    for revision in 3..6 { remove_file("net/journal/history/{revision}") }
    expect shown_at(3).exit_code == 3 and shown_at(2).exit_code == 2
  })
}
