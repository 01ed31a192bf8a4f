// Where a story can stop for the family, and what they can decide there.
import ./events { Item }
import ./facts { Facts }
import ./jobs { Job, is_up_to }

pub type Problem = tent | gull | wind | supper | dark | drip | cold | rock | paddling

// Any one of these solves the problem.
pub fn Problem.jobs(self) -> List<Job> {
  match self {
    :tent => [:prop_tent, :drape_tent]
    :gull => [:scare_gull]
    :wind => [:weigh_tent, :tie_tent]
    :supper => [:be_supper]
    :dark => [:light_way]
    :drip => [:catch_drips]
    :cold => [:keep_warm]
    :rock => [:be_raft, :call_help, :signal_help]
    :paddling => [:paddle]
  }
}

// The way of using the thing that would work, or else one that nothing is known against.
pub fn Problem.likeliest_job(self, thing: Facts) -> Job {
  claim @jobs().has(result)
  claim every job in @jobs() {
    if is_up_to(thing, job) { is_up_to(thing, result) }
  }

  jobs = @jobs()
  jobs.first_where(job => job.suits(thing))
    else jobs.first_where(job => job.may_try(thing) and job.flaw(thing) is none)
    else jobs[0]
}

pub type Question =
  | what_to_try(problem: Problem, listed: List<Item>)
  | what_to_save(limit: Int, listed: List<Item>)

pub type Choice =
  | up_to_game
  | nothing
  | try_out(item: Item, way: Job?)  // We say in which way on the rock, and nowhere else.
  | save(List<Item>)

pub fn Question.allows(self, choice: Choice) -> Bool {
  match choice {
    :up_to_game | :nothing => true
    :try_out(item, way) => {
      self is :what_to_try(problem, listed)
        and listed.has(item)
        and if way is some(job) {
          problem == :rock and problem.jobs().has(job)
        } else {
          problem != :rock
        }
    }
    :save(items) => {
      self is :what_to_save(limit, listed)
        and items.size <= limit
        and items.all(item => listed.has(item) and items.count(other => other == item) == 1)
    }
  }
}
