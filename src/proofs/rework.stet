// Why a harness's steps mend the faults in its jobs.
part of rework

// Whether `after` is `before`, followed by steps that mend these jobs' faults.
spec fn adds_steps_for(jobs: [Job], before: [Step], after: [Step]) -> Bool {
  before.is_prefix_of(after)
    and (after.size == before.size) == jobs.is_empty()
    and mends(actions_of(after[before.size..]), faults_of(jobs))
}

spec fn adds_no_connector(before: [Step], after: [Step]) -> Bool {
  before.is_prefix_of(after)
    and every index in before.size..after.size { after[index].action is not :reterminate(_) }
}

proof fn connectors_are_unchanged(before: [Step], after: [Step]) {
  require adds_no_connector(before, after)
  claim every name: Text {
    replacements_in(after, name) == replacements_in(before, name)
  }

  claim if have_connectors_first(before) { have_connectors_first(after) }
}

proof fn distinct_are_counted_once(names: [Text]) {
  require names.all_distinct(name => name)
  claim every name in names { names.count_of(name) == 1 }
}

proof fn inspection_has_no_faults(inspection: Inspection, jobs: [Job]) {
  claim faults_of([Job.inspection(inspection)] + jobs) == faults_of(jobs)
}

proof fn connectors_have_no_faults(jobs: [Job]) {
  claim faults_of(jobs.filter(job => job is not :connector(_))) == faults_of(jobs)

  if jobs.size > 0 { connectors_have_no_faults(jobs[..jobs.size - 1]) }
}

proof fn first_jobs_are_workable(jobs: [Job], count: Int) {
  require 0 <= count <= jobs.size, are_workable(faults_of(jobs))
  claim are_workable(faults_of(jobs[..count]))

  if count < jobs.size { first_jobs_are_workable(jobs[..jobs.size - 1], count) }
}

proof fn one_more_job(
  jobs: [Job],
  before: [Step],
  middle: [Step],
  after: [Step],
  actions: [Action],
) {
  require jobs.size > 0, are_workable(faults_of(jobs))
  require adds_steps_for(jobs[..jobs.size - 1], before, middle)
  require middle.is_prefix_of(after), actions_of(after[middle.size..]) == actions
  require not actions.is_empty()
  require if jobs[jobs.size - 1] is :repair(fault) {
    mends(actions, [fault])
  } else {
    mends(actions, [])
  }

  claim adds_steps_for(jobs, before, after)

  (first, earlier) = (actions_of(middle[before.size..]), faults_of(jobs[..jobs.size - 1]))
  if jobs[jobs.size - 1] is :repair(fault) {
    assembly.one_after_another(first, earlier, actions, [fault])
  } else {
    assembly.one_after_another(first, earlier, actions, [])
  }
}

proof fn findings_are_mended_too(
  inspected: Mismatch,
  reported: [Fault],
  jobs: [Job],
  before: [Step],
  after: [Step],
) {
  require adds_steps_for(jobs, before, after)
  require every fault: Fault { faults_of(jobs).has(fault) == reported.has(fault) }
  require every fault in reported { fault.is_within(inspected) }
  claim every waiting: List<Fault> {
    if mends(actions_of(before), waiting)
        and every fault in waiting { fault.is_outside(inspected) } {
      mends(actions_of(after), waiting + reported)
    }
  } by {
    added = actions_of(after[before.size..])
    assembly.one_after_another(actions_of(before), waiting, added, faults_of(jobs))
    assembly.order_is_ignored(actions_of(after), waiting + faults_of(jobs), waiting + reported)
  }
}

proof fn findings_can_follow(
  inspected: Mismatch,
  reported: [Fault],
  waiting: [Fault],
  added: [Fault],
) {
  require are_workable(added), every fault: Fault { added.has(fault) == reported.has(fault) }
  require every fault in reported { fault.is_within(inspected) }
  claim adds_findings(inspected, reported, waiting, waiting + added)
}
