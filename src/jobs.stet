// The jobs that a camping trip has for a thing, and what it takes to do each one.
import ./facts { Facts, Property }

pub table Job | needs: Property | also_needs: Property? | must_be_stiff: Bool
    | suits_creatures: Bool {
  prop_tent   | :long   | none   | true  | true
  drape_tent  | :big    | none   | true  | true
  weigh_tent  | :heavy  | none   | false | true
  tie_tent    | :long   | :bends | false | false
  scare_gull  | :loud   | none   | false | true
  be_supper   | :edible | none   | false | false
  light_way   | :shiny  | none   | false | true
  catch_drips | :hollow | none   | false | false
  glue        | :sticky | none   | false | false
  hook        | :long   | none   | false | false
  keep_warm   | :soft   | none   | false | true
  be_raft     | :floats | :big   | false | true
  paddle      | :long   | none   | true  | false
  call_help   | :loud   | none   | false | true
  signal_help | :shiny  | none   | false | true
}

// The table again, written out as a player would expect it. It's what the proofs go by.
pub spec fn is_up_to(thing: Facts, job: Job) -> Bool {
  is_object = thing.creature != :yes
  match job {
    :prop_tent => thing.long == :yes and thing.bends == :no
    :drape_tent => thing.big == :yes and thing.bends == :no
    :weigh_tent => thing.heavy == :yes
    :tie_tent => is_object and thing.long == :yes and thing.bends == :yes
    :scare_gull | :call_help => thing.loud == :yes
    :be_supper => is_object and thing.edible == :yes
    :light_way | :signal_help => thing.shiny == :yes
    :catch_drips => is_object and thing.hollow == :yes
    :glue => is_object and thing.sticky == :yes
    :hook => is_object and thing.long == :yes
    :keep_warm => thing.soft == :yes
    :be_raft => thing.floats == :yes and thing.big == :yes
    :paddle => is_object and thing.long == :yes and thing.bends == :no
  }
}

pub fn Job.suits(self, thing: Facts) -> Bool {
  claim result == is_up_to(thing, self)

  @may_try(thing)
    and thing.has(@needs)
    and (@also_needs is not some(other) or thing.has(other))
    and (not @must_be_stiff or thing.bends == :no)
}

// Nobody even tries to eat a creature, or to paddle with one.
pub fn Job.may_try(self, thing: Facts) -> Bool { @suits_creatures or not thing.has(:creature) }

// Why a thing is no good for a job.
pub type Flaw = lacks(Property) | too_bendy

// Returns none if nothing is known against the thing, which doesn't mean that it suits the job.
pub fn Job.flaw(self, thing: Facts) -> Flaw? {
  claim if result is some(:lacks(property)) { thing.get(property) == :no }
  claim if result is some(:too_bendy) { thing.bends == :yes }
  claim if result is not none { not is_up_to(thing, self) }

  if @must_be_stiff and thing.bends == :yes { return :too_bendy }
  if thing.get(@needs) == :no { return :lacks(@needs) }
  if @also_needs is some(other) and thing.get(other) == :no { return :lacks(other) }
  none
}

// The flaw that the thing may have, for all that anybody knows.
pub fn Job.doubt(self, thing: Facts) -> Flaw? {
  claim if result is some(:lacks(property)) { thing.get(property) == :unsure }
  claim if result is some(:too_bendy) { thing.bends == :unsure }

  // There's always a reason to give for a failed try.
  claim if @may_try(thing) {
    is_up_to(thing, self) == (result is none and @flaw(thing) is none)
  }

  if thing.get(@needs) == :unsure { return :lacks(@needs) }
  if @also_needs is some(other) and thing.get(other) == :unsure { return :lacks(other) }
  if @must_be_stiff and thing.bends == :unsure { return :too_bendy }
  none
}

// A thing that nobody is sure about is never relied on, and never blamed.
claim every job: Job { not job.suits(Facts {}) and job.flaw(Facts {}) is none }
