// Where a story can stop for the family, and what they can decide there.
import ./jobs { Job }

pub type Problem = tent | gull | wind | supper | dark | drip | cold | rock | paddling

// Any one of these solves the problem.
pub fn Problem.jobs(self) -> List<Job> {
  match self {
    :tent => [:prop_tent, :drape_tent]
    :gull => [:scare_gull]
    :wind => [:weigh_tent, :tie_tent]
    :supper => [:be_supper]
    :dark => [:light_way]
    :drip => [:catch_drips]
    :cold => [:keep_warm]
    :rock => [:be_raft, :call_help, :signal_help]
    :paddling => [:paddle]
  }
}
