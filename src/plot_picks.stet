// The family's say in a problem.
part of plot

const max_tries = 2

// Faces a problem as the family chooses. Returns what solved it, or none if the problem wins.
fn Plotter.attempt(edit self, problem: Problem) -> (Job, Item)? {
  proved require every job in problem.jobs() { @may_face(job) }
  claim @trip.tent != :gone or old @trip.tent == :gone
  claim if result is some((job, item)) {
    problem.jobs().has(job) and @trip.events.has(:solved(job, item))
  }

  var listed = events.every_item().filter(item => @may_pick(problem, item))
  if listed.is_empty() { return @settle(problem, may_flop: true) }
  for failures in 0..max_tries {
    choice = @ask(:what_to_try(problem, copy listed))
    if choice == :up_to_game { return @settle(problem, may_flop: failures == 0) }
    :try_out(item, way) = choice else break
    job = way else problem.likeliest_job(@trip.things[item])
    if @try_out(job, item) { return (job, item) }
    listed.retain(other => other != item)
    if listed.is_empty() { break }
  }

  @give_up(problem)
  none
}

fn Plotter.may_pick(self, problem: Problem, item: Item) -> Bool {
  @trip.fate(item) == :at_hand
    and item != @raft
    and not (problem == :drip and item == @trip.pole())
    and problem.jobs().any(job => job.may_try(@trip.things[item]))
}

// Returns whether the thing did the job.
fn Plotter.try_out(edit self, job: Job, item: Item) -> Bool {
  proved require @may_face(job)

  if job.suits(@trip.things[item]) {
    @employ(job, item)
    return true
  }

  if not (@offer(:flopped(job, item)) or @offer(:doubted(job, item))) {
    panic("the thing was at hand, and could be tried")
  }

  if job == :be_raft { _ = @lose(:launched, item) }
  false
}

// Names a thing that we could have picked, or else one that's gone.
fn Plotter.give_up(edit self, problem: Problem) {
  proved require every job in problem.jobs() { @may_face(job) }

  if @find_solution(problem.jobs()) is some((job, item)) and @may_pick(problem, item) {
    _ = @offer(:overlooked(job, item))
  } else {
    @regret(problem.jobs())
  }
}
