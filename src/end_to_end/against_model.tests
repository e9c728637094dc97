// The whole program is compared with the slow model in model.tests.
import random
import server/scenarios { CommandResult, power_loss, run_command }
import ../main { amend, failure, listing, shown, shown_at, with_machine }
import ../model { Model, Site, Step, Written }

// The register starts with two channels, six sites, and the hops 0-1, 1-2 and 3-4.
fn first_model() -> Model {
  var model = Model {}
  _ = model.make(:add_channel(0, 17_703_125_000, 1_010_000_000))
  _ = model.make(:add_channel(1, 17_730_000_000, 1_010_000_001))
  for site in 0..6 { _ = model.make(:add_site(site, site % 2 == 0)) }
  for step in [Step.add_hop(0, 0, 1), :add_hop(1, 1, 2), :add_hop(2, 3, 4)] { _ = model.make(step) }
  model
}

fn is_rejected_for(result: CommandResult, reasons: [Text]) -> Bool {
  reasons.any(reason => result == failure(1, "rejected: {reason}"))
}

fn compare_with_model(history: [List<Step>]) {
  with_machine(() => {
    var accepted = first_model(), revision = 1
    var revisions: List<Model> = [Model {}, accepted]
    expect run_command("net init").exit_code == 0 and amend(accepted.listing()).exit_code == 0

    for steps in history {
      var proposed = copy accepted, text = "", written = List<Written>()
      for step in steps {
        sides_before = proposed.is_high
        lines = proposed.make(step)
        text += lines
        for line in lines.lines() {
          // A join may begin with a line that removes the hop, which turns nothing over.
          is_high = if line.starts_with("remove-hop") { sides_before } else { proposed.is_high }
          written.push(Written { line, is_high })
        }
      }

      tried = run_command("net amend --dry-run", input: text)
      signed_off = run_command("net amend --dry-run --work --after {revision}", input: text)
      result = amend(text)
      work_list = if tried.exit_code == 0 { accepted.work_to(proposed) } else { "" }
      expect signed_off == CommandResult { ..tried, stdout: tried.stdout + work_list }
      if not result.stdout.starts_with("accepted") { expect tried == result }

      match proposed.verdict(written) {
        :accepted if proposed == accepted => expect result
          == CommandResult { stdout: "nothing to change in revision {revision}\n" }
        :accepted => {
          flips = proposed.flips_since(accepted)
          expect tried
            == CommandResult { stdout: "would be accepted after revision {revision}\n{flips}" }
          revision += 1
          expect result == CommandResult { stdout: "accepted as revision {revision}\n{flips}" }
          accepted = proposed
          revisions.push(accepted)
        }
        :lacks_site_or_channel => expect is_rejected_for(result, proposed.gap_reasons())
        :rejected(reason) => expect is_rejected_for(result, [reason])
        :needs_flip => expect is_rejected_for(result, proposed.flip_reasons())
        :forced_by_loop =>
          expect result.exit_code == 1 and proposed.has_loop(result.stderr.lines()[1..])
      }

      power_loss()
      expect shown() == listing(revision, accepted.listing())
      for site in 0..6 {
        expect run_command("net site s{site}") == sheet_of(accepted, site, revision)
      }
    }

    compare_past_with_model(revisions)
  })
}

fn sheet_of(model: Model, site: Site, revision: Int) -> CommandResult {
  match model.sheet(site, revision) {
    some(sheet) => CommandResult { stdout: sheet }
    none => failure(2, "there's no site s{site}")
  }
}

fn compare_past_with_model(revisions: [Model]) {
  for revision, model in revisions {
    expect shown_at(revision) == CommandResult { stdout: listing(revision, model.listing()) }
    for site in 0..6 {
      expect run_command("net site s{site} --at {revision}") == sheet_of(model, site, revision)
    }

    for to, other in revisions {
      heading = "from revision {revision} to revision {to}\n"
      expect run_command("net work {revision} {to}")
        == CommandResult { stdout: heading + model.work_to(other) }

      site = Site.of((revision + to) % 6) else panic("it's in range")
      expect run_command("net work {revision} {to} --site s{site}")
        == if model.is_high.has(site) or other.is_high.has(site) {
          CommandResult { stdout: heading + model.work_to(other, [site]) }
        } else {
          failure(2, "there's no site s{site}")
        }
    }
  }
}

type History = List<List<Step>> where it.size <= 12

test "any history of amendments matches the model" (history: History) with scenarios {
  compare_with_model(history)
}

// A missing site or channel hides any conflict, so these histories keep them all.
test "any history of hops and flips matches the model" (history: History) with scenarios {
  compare_with_model(
    history.map(
      steps => steps.filter(
        step => step is :add_hop(_, _, _)
          | :join_hop(_, _, _)
          | :remove_hop(_)
          | :move(_, _)
          | :flip(_)
          | :flip_to_same_side(_)
      )
    )
  )
}

// Here flips meet each other often, while sites are replaced and hops come and go.
test "any amendment that's mostly flips matches the model" (seed: Int) with scenarios {
  var rng = random.new(seed), history = List<List<Step>>()
  for _ in 0..4 {
    var steps = List<Step>()
    for _ in 0..rng.below(8) {
      site = rng.below(6)
      steps.push(match rng.below(8) {
        0 => :add_site(site, rng.below(2) == 0)
        1 => :remove_hop(rng.below(4))
        2 => :add_hop(rng.below(4), site, (site + 1) % 6)
        3 => :flip_to_same_side(site)
        else => :flip(site)
      })
    }

    history.push(steps)
  }

  compare_with_model(history)
}

// Here joins meet flips and each other, while groups are split and conflicts wait to be mended.
test "any amendment that's mostly joins matches the model" (seed: Int) with scenarios {
  var rng = random.new(seed), history = List<List<Step>>()
  for _ in 0..4 {
    var steps = List<Step>()
    for _ in 0..rng.below(8) {
      site = rng.below(6)
      other = (site + 1 + rng.below(5)) % 6
      steps.push(match rng.below(9) {
        0 => :add_site(site, rng.below(2) == 0)
        1 | 2 => :remove_hop(rng.below(5))
        3 => :add_hop(rng.below(5), site, other)
        4 => :flip(site)
        else => :join_hop(rng.below(5), site, other)
      })
    }

    history.push(steps)
  }

  compare_with_model(history)
}

// Generated frequencies are seldom equal, so in these histories every pair is drawn from 1 to 5 Hz.
test "any history with overlapping pairs matches the model" (seed: Int) with scenarios {
  var rng = random.new(seed), history = List<List<Step>>()
  for _ in 0..4 {
    var steps = List<Step>()
    for channel in 0..3 {
      steps.push(:add_channel(channel, 1 + rng.below(3), 1 + rng.below(2)))
    }

    for _ in 0..rng.below(6) {
      hop = rng.below(8)
      steps.extend([
        :add_hop(hop, 2 * rng.below(3), 2 * rng.below(3) + 1),
        :move(hop, rng.below(3)),
      ])
    }

    history.push(steps)
  }

  compare_with_model(history)
}

test "an amendment that only edits the band plan, or only the sites, is kept" with scenarios {
  compare_with_model([
    [:add_channel(2, 18_000_000_000, 1)],
    [:add_channel(0, 17_703_125_001, 1_009_999_999)],
    [:add_channel(0, 17_703_125_001, 1_010_000_000)],
    [:remove_channel(1)],
    [:remove_channel(0)],
    [:add_site(5, true)],
    [:remove_site(5)],
    [:add_site(5, false)],
    [:add_site(4, false)],
    [:add_site(4, false), :add_site(3, true)],
    [:remove_site(4)],
  ])
}

// Generated histories seldom close a long loop, so this tries every way to.
test "every new hop matches the model, before and after the networks are joined" with scenarios {
  first = Site.of(each(0..6)) else panic("it's in range")
  second = Site.of(each(0..6)) else panic("it's in range")
  hop = Step.add_hop(3, first, second)
  compare_with_model([
    [hop],
    [:remove_hop(3), :add_hop(4, 2, 3)],
    [hop],
    [hop, :flip(second)],
    [:move(0, 1), :flip(first)],
  ])
}

test "every join matches the model, alone, after a flip and after a removal" with scenarios {
  first = Site.of(each(0..6)) else panic("it's in range")
  second = Site.of(each(0..6)) else panic("it's in range")
  join = Step.join_hop(3, first, second)
  compare_with_model([
    [join],
    [:remove_hop(3), :flip(first), join],
    [:remove_hop(3), :flip(second)],
    [:remove_hop(0), join],
  ])
}
