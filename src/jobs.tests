import ./facts

fn jobs_for(list: Str) -> List<Job> {
  thing = facts.parse(list) else panic("the list names only properties")
  Job.all.filter(job => job.suits(thing))
}

test "a trombone holds up the tent and summons help, but is no raft" {
  expect jobs_for("long loud") == [:prop_tent, :scare_gull, :hook, :paddle, :call_help]
}

test "a doubt rules out the jobs that depend on it" {
  expect jobs_for("long bends?") == [:hook]
  expect jobs_for("big floats? bends").is_empty()
}

test "a creature isn't supper or a tool" {
  expect jobs_for("creature edible long bends sticky hollow").is_empty()
}

test "a flaw is something that's known" {
  expect Job.prop_tent.flaw(Facts { long: :yes, bends: :yes }) == :too_bendy
  expect Job.be_raft.flaw(Facts { floats: :yes, big: :no }) == :lacks(:big)
  expect Job.be_raft.flaw(Facts { big: :yes }) is none
}
