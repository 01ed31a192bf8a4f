// The day and the evening, before the tide comes in.
part of plot

// Two or three troubles out of four keep the story short enough to read aloud.
fn Plotter.camp(edit self) {
  proved require @trip.tent == :flat and not @has_fled
  claim may_move_on(@trip.things, @trip.events)

  @pitch_tent()
  has_gull = @rng.chance(0.5)
  if has_gull { @gull() }
  @pitch_again()
  if not has_gull or @rng.chance(0.3) { @wind() }
  @pitch_again()
  @supper()
  @pitch_again()
  has_darkness = @rng.chance(0.65)
  if has_darkness { @darkness() }
  @pitch_again()
  if not has_darkness or @rng.chance(0.3) { @rain() }
  @pitch_again()
}

fn Plotter.pitch_tent(edit self) {
  proved require @trip.tent == :flat and not @has_fled
  claim @trip.tent is :flat | :up(_)

  @scene(:pitching)
  if @attempt(:tent) is none { @scene(:tent_stays_flat) }
}

// This follows each trouble, and any mending that came of it.
fn Plotter.pitch_again(edit self) {
  proved require not @has_fled
  claim @trip.tent != :gone or old @trip.tent == :gone
  claim may_move_on(@trip.things, @trip.events)

  if @trip.tent != :fallen { return }
  (job, item) = @find_solution(Problem.tent.jobs()) else return
  @employ(job, item)
}

fn Plotter.gull(edit self) {
  proved require may_move_on(@trip.things, @trip.events)
  claim @trip.tent != :gone or old @trip.tent == :gone

  @scene(:gull_arrives)
  if @attempt(:gull) is not none { return }
  for item in @candidates() {
    if @lose(:gull_ate, item) { break }
  }

  @scene(:gull_stays)
}

fn Plotter.wind(edit self) {
  proved require may_move_on(@trip.things, @trip.events) and @trip.tent != :gone

  @scene(:wind_rises)
  if @attempt(:wind) is not none { return }
  if @trip.pole() is some(pole) and @lose(:snapped, pole) { return @mend(pole) }
  @scene(:tent_blows_away)
}

fn Plotter.supper(edit self) {
  proved require may_move_on(@trip.things, @trip.events)

  @scene(:suppertime)
  if @attempt(:supper) is none { @scene(:no_supper) }
}

fn Plotter.darkness(edit self) {
  proved require may_move_on(@trip.things, @trip.events)

  @scene(:darkness)
  if @attempt(:dark) is not none { return }
  @scene(:stumble)
  for item in @candidates() {
    if @lose(:sat_on, item) { return @mend(item) }
  }

  @scene(:stubbed_toe)
}

fn Plotter.mend(edit self, broken: Item) {
  (job, glue) = @find_solution([:glue]) else return @regret([:glue])
  @employ(job, glue)
  _ = @offer(:recovered(:glued, broken))
}

fn Plotter.rain(edit self) {
  proved require may_move_on(@trip.things, @trip.events)

  if @trip.pole() is none { return @scene(:soaked_in_the_open) }
  @scene(:rain_on_tent)
  if @attempt(:drip) is none { @scene(:soaked_in_tent) }
}
