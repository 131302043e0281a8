// Keeps one station's knock from being blamed on another.
//
// A station that may have caused a surprise is a suspect, until a comparison finds that it hasn't
// strayed. It may be put right at any time, and while the balls are in doubt, that needn't show. So
// its readings may not all be on one scale, and what's known only through them can't put another
// station out.
part of fit

type Trust = trusted | suspect

// A reading settles a doubt if it cuts the variance by more than this factor.
const settling = 4.0

fn Fit.note_usual_offsets(edit self) {
  for name in @stations.keys() {
    offset = @offset(name)
    if @is_sure(offset) and @station(name).trust is :trusted {
      @station(name).usual_offset = offset.mean
    }
  }
}

// Whether the station seems to be beyond the tolerance, and not where it was before the doubt.
fn Fit.has_strayed(self, name: Str) -> Bool {
  Estimate { mean, variance } = @offset(name)
  change = Estimate { mean: mean - @station(name).usual_offset, variance }
  mean.abs() > F64(@policy.tolerance) and change.mean.abs() > change.uncertainty()
}

// The offsets that a reading may settle. One that's well foreseen can't settle any.
fn Fit.offsets_at_stake(self, expected_variance: F64) -> List<(Text, Estimate)> {
  if @last_surprise == 0 or expected_variance <= settling * @scatter() { return [] }
  @stations.keys().map(name => (name, @offset(name)))
}

// Looks at the stations that a reading has just settled, whose offsets were these `before` it.
fn Fit.spare_bystanders(edit self, before: [(Text, Estimate)]) {
  var settled = List<Text>()
  for (name, was) in before {
    if @offset(name).variance * settling < was.variance { settled.push(name) }
  }

  if settled.any(name => @has_strayed(name)) { @keep_in_doubt(settled) }
}

// Those of the stations that no comparisons link to the rest of the lab, except through a suspect.
fn Fit.unvouched(self, names: [Text]) -> Set<Text> {
  var left = Set.of(names)
  loop {
    count = left.size
    for _, ball in @balls {
      if ball.readers.any((name, trust) => trust is :trusted and not left.has(name)) {
        left.retain(name => not ball.readers.has(name))
      }
    }

    if left.size == count or left.is_empty() { return left }
  }
}

// If one of these stations has strayed only by the word of a suspect, puts it back where it was,
// give or take as much. The others that nobody vouches for go with it, and so do the balls that
// they've measured. A suspect that seems to be out may have been put right, so that's doubted too.
fn Fit.keep_in_doubt(edit self, settled: [Text]) {
  names = @unvouched(settled)
  var firmnesses = List<Int>(), suspects = settled.filter(name => @station(name).trust is :suspect)
  for _, ball in @balls {
    if not ball.readers.any((name, _) => names.has(name)) { continue }
    firmnesses.push(ball.firmness)
    for name, trust in ball.readers {
      if trust is :suspect { suspects.push_unique(name) }
    }
  }

  stations = names.keys()
  blamed = stations.first_where(name => {
    @has_strayed(name) and suspects.any(suspect => suspect != name)
  }) else return

  distance = @offset(blamed).mean - @station(blamed).usual_offset
  biases = stations.map(name => @bias_of(name))
  @known.shift(biases, firmnesses, Estimate { mean: distance, variance: distance * distance })
  for name in suspects {
    if @has_strayed(name) { @known.loosen(@bias_of(name), distance * distance) }
  }
}

// Clears the suspects that this ball's readings show not to have strayed.
fn Fit.clear_suspects(edit self, ball: Int) {
  readers = @tracked(ball).readers
  if not readers.any((_, trust) => trust is :suspect) { return }
  if not readers.any((name, trust) => trust is :trusted and @is_sure(@offset(name))) { return }
  cleared = readers.filter_map((name, trust) => {
    is_clear = trust is :suspect and @is_sure(@offset(name)) and not @has_strayed(name)
    if is_clear { some(copy name) } else { none }
  })

  for name in cleared { @station(name).trust = :trusted }
}
