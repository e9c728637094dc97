pub module

// What crews have to do to get from one register's radios to another's. A radio is known by its
// site, its hop and its far site.

import ./network { Name }
import ./radios { Radio, radio_at }
import ./register { Register }

// A site's jobs are listed in this order.
pub type Job = remove | retune | install

// A removal has the radio's old settings, and the other jobs have its new ones.
pub data Task { site: Name, job: Job, radio: Radio }

// The tasks by site, then job, then hop. If a site is given, it leaves out those of the others.
pub fn work_between(from: Register, to: Register, only_site: Name? = none) -> List<Task> {
  var tasks = List<Task>()
  for name, hop in from.network.hops {
    if removal(from, to, hop.first, name) is some(task) { tasks.push(task) }
    if removal(from, to, hop.second, name) is some(task) { tasks.push(task) }
  }

  for name, hop in to.network.hops {
    if tuning(from, to, hop.first, name) is some(task) { tasks.push(task) }
    if tuning(from, to, hop.second, name) is some(task) { tasks.push(task) }
  }

  if only_site is some(site) { tasks.retain(task => task.site == site) }
  tasks.sorted_by(task => (task.site[..], Int(task.job), task.radio.hop[..]))
}

// The task for the site's old radio on this hop, if it has to go.
fn removal(from: Register, to: Register, site: Name, hop: Name) -> Task? {
  radio = try radio_at(from, site, hop)
  if counterpart(to, site, radio) is not none { return none }
  Task { site, job: :remove, radio }
}

// The task for the site's new radio on this hop, unless it's already there and set correctly.
fn tuning(from: Register, to: Register, site: Name, hop: Name) -> Task? {
  radio = try radio_at(to, site, hop)
  earlier = counterpart(from, site, radio) else return Task { site, job: :install, radio }
  if earlier.transmits == radio.transmits and earlier.receives == radio.receives { return none }
  Task { site, job: :retune, radio }
}

// The same radio in another register, with the settings that it has there.
fn counterpart(register: Register, site: Name, radio: Radio) -> Radio? {
  other = try radio_at(register, site, radio.hop)
  if other.far_site == radio.far_site { other } else { none }
}
