// The family's say in a problem.
part of plot

const max_tries = 2

// Unless it's up to the game, a problem is solved by what we picked, in any way that we named, and
// just when that's up to the job.
spec fn follows_from(
  choice: Choice,
  problem: Problem,
  things: [Facts; item_count],
  solution: (Job, Item)?,
) -> Bool {
  match choice {
    :up_to_game => true
    :try_out(picked, way) => if solution is some((job, item)) {
      item == picked and (way is none or way == job)
    } else {
      every job in problem.jobs() {
        not ((way is none or way == job) and is_up_to(things[picked], job))
      }
    }
    :nothing | :save(_) => solution is none
  }
}

// Faces a problem as the family chooses. Returns what solved it, or none if the problem wins.
fn Plotter.attempt(edit self, problem: Problem) -> (Job, Item)? {
  proved require every job in problem.jobs() { @may_face(job) }
  claim @trip.tent != :gone or old @trip.tent == :gone
  claim if result is some((job, item)) {
    problem.jobs().has(job) and @trip.events.has(:solved(job, item))
  }

  claim if result is none {
    every job in problem.jobs() { may_give_up(@trip.things, @trip.events, job) }
  }

  claim if problem == :tent { @trip.tent == old @trip.tent or @trip.tent is :up(_) }

  // We get two tries, and our last reply is what decides.
  claim @stops.size <= old @stops.size + 2
  claim if @stops.size > old @stops.size {
    follows_from(@latest_choice(), problem, old @trip.things, result)
  }

  var listed = events.every_item().filter(item => @may_pick(problem, item))
  if listed.is_empty() { return @settle(problem, may_flop: true) }
  for failures in 0..max_tries {
    choice = @ask(:what_to_try(problem, copy listed))
    if choice == :up_to_game { return @settle(problem, may_flop: failures == 0) }
    :try_out(item, way) = choice else break
    job = way else problem.likeliest_job(@trip.things[item])
    if @try_out(job, item) { return (job, item) }
    listed.retain(other => other != item)
    if listed.is_empty() { break }
  }

  @give_up(problem)
  none
}

fn Plotter.may_pick(self, problem: Problem, item: Item) -> Bool {
  @trip.fate(item) == :at_hand
    and item != @raft
    and not (problem == :drip and item == @trip.pole())
    and problem.jobs().any(job => job.may_try(@trip.things[item]))
}

// Returns whether the thing did the job.
fn Plotter.try_out(edit self, job: Job, item: Item) -> Bool {
  proved require @may_face(job)
  claim result == is_up_to(old @trip.things[item], job) and @trip.things == old @trip.things
  claim if result { @trip.events.has(:solved(job, item)) }
  claim @trip.tent != :gone or old @trip.tent == :gone
  claim if result and is_pitch(job) { @trip.tent == :up(item) }

  // A failed try leaves the tent standing.
  claim if not result and job != :be_raft { @trip.tent == old @trip.tent }

  if job.suits(@trip.things[item]) {
    @employ(job, item)
    return true
  }

  if not (@offer(:flopped(job, item)) or @offer(:doubted(job, item))) {
    panic("the thing was at hand, and could be tried")
  }

  if job == :be_raft { _ = @lose(:launched, item) }
  false
}

// Names a thing that we could have picked, or else one that's gone.
fn Plotter.give_up(edit self, problem: Problem) {
  proved require every job in problem.jobs() { @may_face(job) }
  proved require has_a_say(@choices)
  claim @trip.tent == old @trip.tent
  claim every job in problem.jobs() { may_give_up(@trip.things, @trip.events, job) }

  if @find_solution(problem.jobs()) is some((job, item)) and @may_pick(problem, item) {
    _ = @offer(:overlooked(job, item))
  } else {
    @regret(problem.jobs())
  }
}
