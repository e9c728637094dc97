pub module

// What crews have to do to get from one register's radios to another's. A radio is known by its
// site, its hop and its far site.

import ./network { Megahertz, Name }
import ./radios { Radio, radio_at }
import ./register { Register }

// A site's jobs are listed in this order.
pub type Job = remove | retune | install

// A removal has the radio's old settings, and the other jobs have its new ones.
pub data Task { site: Name, job: Job, radio: Radio }

// The tasks by site, then job, then hop. If a site is given, it leaves out those of the others.
pub fn work_between(from: Register, to: Register, only_site: Name? = none) -> List<Task> {
  // It lists each task that's needed once, in that order, and nothing else.
  claim every task in result {
    is_needed(from, to, task) and is_asked_for(task.site, only_site)
  }

  claim every task: Task {
    if is_needed(from, to, task) and is_asked_for(task.site, only_site) { result.has(task) }
  }

  claim every i in 1..result.size { place(result[i - 1]) < place(result[i]) }

  var tasks = List<Task>()
  for name, hop in from.network.hops {
    invariant every task in tasks {
      is_needed(from, to, task)
        and is_asked_for(task.site, only_site)
        and task.job == :remove
        and not _rest.has(task.radio.hop)
    }

    invariant every task: Task {
      if is_needed(from, to, task) and is_asked_for(task.site, only_site) and task.job == :remove {
        _rest.has(task.radio.hop) or tasks.has(task)
      }
    }

    invariant tasks.all_distinct(task => place(task))

    if is_wanted(hop.first, only_site) and removal(from, to, hop.first, name) is some(task) {
      tasks.push(task)
    }

    if is_wanted(hop.second, only_site) and removal(from, to, hop.second, name) is some(task) {
      tasks.push(task)
    }
  }

  for name, hop in to.network.hops {
    invariant every task in tasks {
      is_needed(from, to, task)
        and is_asked_for(task.site, only_site)
        and (task.job == :remove or not _rest.has(task.radio.hop))
    }

    invariant every task: Task {
      if is_needed(from, to, task) and is_asked_for(task.site, only_site) {
        (task.job != :remove and _rest.has(task.radio.hop)) or tasks.has(task)
      }
    }

    invariant tasks.all_distinct(task => place(task))

    if is_wanted(hop.first, only_site) and tuning(from, to, hop.first, name) is some(task) {
      tasks.push(task)
    }

    if is_wanted(hop.second, only_site) and tuning(from, to, hop.second, name) is some(task) {
      tasks.push(task)
    }
  }

  sorted = tasks.sorted_by(task => (task.site[..], Int(task.job), task.radio.hop[..]))
  prove sorted.all_distinct(task => place(task))
  sorted
}

fn is_wanted(site: Name, only_site: Name?) -> Bool { only_site is none or only_site == site }

// The task for the site's old radio on this hop, if it has to go.
fn removal(from: Register, to: Register, site: Name, hop: Name) -> Task? {
  claim every task: Task {
    (result == task)
      == (is_needed(from, to, task)
        and task.job == :remove
        and task.site == site
        and task.radio.hop == hop)
  }

  radio = try radio_at(from, site, hop)
  if counterpart(to, site, radio) is not none { return none }
  Task { site, job: :remove, radio }
}

// The task for the site's new radio on this hop, unless it's already there and set correctly.
fn tuning(from: Register, to: Register, site: Name, hop: Name) -> Task? {
  claim every task: Task {
    (result == task)
      == (is_needed(from, to, task)
        and task.job != :remove
        and task.site == site
        and task.radio.hop == hop)
  }

  radio = try radio_at(to, site, hop)
  earlier = counterpart(from, site, radio) else return Task { site, job: :install, radio }
  if earlier.transmits == radio.transmits and earlier.receives == radio.receives { return none }
  Task { site, job: :retune, radio }
}

// The same radio in another register, with the settings that it has there.
fn counterpart(register: Register, site: Name, radio: Radio) -> Radio? {
  other = try radio_at(register, site, radio.hop)
  if other.far_site == radio.far_site { other } else { none }
}

// The rest of this file is for the claims.

pub spec data RadioId { site: Name, hop: Name, far_site: Name }

spec fn id_of(task: Task) -> RadioId {
  RadioId { site: task.site, hop: task.radio.hop, far_site: task.radio.far_site }
}

spec fn radio_in(register: Register, id: RadioId) -> Radio? {
  if radio_at(register, id.site, id.hop) is some(radio) and radio.far_site == id.far_site {
    radio
  } else {
    none
  }
}

// What the radio transmits and receives, or none if the register doesn't have it.
spec fn frequencies_in(register: Register, id: RadioId) -> (Megahertz, Megahertz)? {
  radio = try radio_in(register, id)
  (radio.transmits, radio.receives)
}

spec fn is_needed(from: Register, to: Register, task: Task) -> Bool {
  before = radio_in(from, id_of(task))
  after = radio_in(to, id_of(task))
  match task.job {
    :remove => before == task.radio and after is none
    :retune => after == task.radio
      and before is not none
      and frequencies_in(from, id_of(task)) != frequencies_in(to, id_of(task))
    :install => after == task.radio and before is none
  }
}

spec fn is_asked_for(site: Name, only_site: Name?) -> Bool {
  if only_site is some(asked) { site == asked }
}

spec fn place(task: Task) -> (Name, Int, Name) {
  (
    task.site,
    match task.job {
      :remove => 0
      :retune => 1
      :install => 2
    },
    task.radio.hop,
  )
}

// What a radio is set to once a crew has done the task.
spec fn outcome(task: Task) -> (Megahertz, Megahertz)? {
  if task.job == :remove { none } else { (task.radio.transmits, task.radio.receives) }
}

// Doing exactly the listed work on `from`'s radios gives `to`'s. Each task leaves its radio as `to`
// has it, and a radio that has no task is like that already.
pub proof fn work_reaches_its_goal(from: Register, to: Register, id: RadioId) {
  claim every task in work_between(from, to) { outcome(task) == frequencies_in(to, id_of(task)) }
  claim frequencies_in(from, id) == frequencies_in(to, id)
    or any task in work_between(from, to) { id_of(task) == id }

  if radio_in(to, id) is some(radio) {
    job: Job = if radio_in(from, id) is none { :install } else { :retune }
    prove frequencies_in(from, id) == frequencies_in(to, id)
      or is_needed(from, to, Task { site: id.site, job, radio })
  } else if radio_in(from, id) is some(radio) {
    prove is_needed(from, to, Task { site: id.site, job: :remove, radio })
  }
}

// Each task changes its radio, and no radio has two.
pub proof fn no_task_is_needless(from: Register, to: Register) {
  claim every task in work_between(from, to) { outcome(task) != frequencies_in(from, id_of(task)) }
  claim work_between(from, to).all_distinct(task => id_of(task))
}
