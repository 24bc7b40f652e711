// A slow, plain linker, for the real one to be compared with. It sees the whole night at once,
// looks at every point, and never forgets a frame or a released detection. It calls none of the
// real one's code, so that one slip can't change both.

import ../core/motion { Detection, Point }
import ../core/settings { Settings }
import ../core/stars { Sky }
import ./judge { Exposure }

data Place { position: Point, sightings: List<Int>, misses: Int }
data View { time: F64, sky: Sky, points: List<Detection> }
data Guess { points: List<Detection>, misses: Int = 0, cloudy_looks: Int = 0 }

// The points that a track has won, and a guess that goes on from them.
data Pass { won: List<Detection>, guess: Guess }

type Model {
  limits: Settings,
  views: List<View> = [],
  guesses: List<Guess> = [],
  // Those of the full tracks that aren't released yet.
  held: List<Pass> = [],
  // Those whose tracks a request has released.
  requested: List<Pass> = [],
  taken: Set<(Int, Int)> = Set(),
}

// Returns each track's points, after the number of the frame whose end releases it. `finish` counts
// as one more frame. A request follows each of the frames in `requests`, and counts with it.
pub fn plain_tracks(
  night: [Exposure],
  limits: Settings,
  requests: [Int],
) -> List<(Int, List<Detection>)> {
  stars_after = learn_stars(night, limits)
  var model = Model { limits }, tracks = List<(Int, List<Detection>)>()
  var to_come = copy requests
  for frame, Exposure { time, sky, points } in night {
    var due = frame
    while due < night.size
        and night[frame + 1..=due].count(later => later.sky is :clear) < limits.star_wait {
      due += 1
    }

    // This frame was waiting, or hadn't come, when these requests were made.
    while to_come.first() is some(call) and call < due {
      tracks += model.release_now().map(track => (call, track))
      _ = to_come.remove(0)
    }

    stars = stars_after[frame] + stars_after[due]
    moving = List
      .filled_by(points.size, index => Detection { frame, index, time, position: points[index] })
      .filter(seen => stars.all(star => distance(star, seen.position) > limits.star_radius))
    if sky is :cloudy and moving.is_empty() { continue }

    model.views.push(View { time, sky, points: moving })
    model.extend(night)
    model.start()
    tracks += model.continue_held(frame).map(track => (due, track))
    tracks += model.settle(is_last: false).map(track => (due, track))
    model.resume_requested(frame)
  }

  tracks + model.settle_all().map(track => (night.size, track))
}

fn Model.settle_all(edit self) -> List<List<Detection>> {
  guesses = @guesses
  var tracks = @settle(is_last: true)
  @guesses = guesses.filter(guess => @free(guess.points) == guess.points)
  tracks + @settle(is_last: true)
}

// Gives what the end of the night would, but keeps following every mover.
fn Model.release_now(edit self) -> List<List<Detection>> {
  (guesses, held) = (@guesses, @held)
  tracks = @settle_all()
  @requested += held
  for at, guess in guesses {
    for won in tracks {
      if guesses.find_where(own => won.all(point => own.points.has(point))) == at {
        @requested.push(Pass { won, guess: Guess { ..guess, points: won } })
      }
    }
  }

  @guesses = guesses
  @give_up_taken()
  tracks
}

fn Model.resume_requested(edit self, frame: Int) {
  var started = List<Guess>()
  for pass in replace(edit @requested, []) {
    if @has_continued(pass, frame) {
      if @next_guess(pass) is some(guess) { started.push(guess) }
    } else if pass.guess.misses <= @limits.max_misses {
      @requested.push(pass)
    }
  }

  @guesses += started
}

// Returns the stars that are known after each frame, and then at `finish`.
fn learn_stars(night: [Exposure], limits: Settings) -> List<List<Point>> {
  var places = List<Place>(), stars_after = List<List<Point>>()
  for frame, exposure in night {
    before = places.map(place => place.position)
    for point in exposure.points {
      if nearest(before, point, limits.star_radius) is some(at) {
        edit place = places[at]
        if place.sightings.has(frame) { continue }
        place.sightings.push(frame)
        place.position.x += (point.x - place.position.x) / F64(place.sightings.size)
        place.position.y += (point.y - place.position.y) / F64(place.sightings.size)
        place.misses = 0
      } else {
        places.push(Place { position: point, sightings: [frame], misses: 0 })
      }
    }

    for edit place in places {
      is_speck = place.sightings.size < limits.star_sightings
        and place.sightings.all(seen => night[seen].sky is :cloudy)
      counts = exposure.sky is :clear or (is_speck and not exposure.points.is_empty())
      if counts and not place.sightings.has(frame) { place.misses += 1 }
    }

    places.retain(place => place.misses <= limits.star_memory)
    stars = places.filter(place => place.sightings.size >= limits.star_sightings)
    stars_after.push(stars.map(star => star.position))
  }

  clear_count = night.count(exposure => exposure.sky is :clear)
  last_stars = places.filter(place => {
    in_clear = place.sightings.count(seen => night[seen].sky is :clear)
    place.sightings.size >= limits.star_sightings or in_clear >= max(clear_count, 2)
  })

  stars_after + [last_stars.map(star => star.position)]
}

fn Model.extend(edit self, night: [Exposure]) {
  (view, limits) = (@views[@views.size - 1], @limits)
  for edit guess in @guesses {
    if not guess.is_over(limits) { guess.look(view, night, limits) }
  }

  @held = @held.map(pass => @followed(pass, view, night))
  @requested = @requested.map(pass => @followed(pass, view, night))
}

fn Model.followed(self, pass: Pass, view: View, night: [Exposure]) -> Pass {
  var guess = Guess { ..pass.guess, points: pass.won + @free(pass.guess.points) }
  if guess.misses <= @limits.max_misses { guess.look(view, night, @limits) }
  Pass { won: pass.won, guess }
}

fn Guess.look(edit self, view: View, night: [Exposure], limits: Settings) {
  in_clear = @points.count(point => night[point.frame].sky is :clear)
  if view.sky is :cloudy and in_clear < 4 and @cloudy_looks >= limits.max_cloudy_looks { return }

  next = in_line(@points, view.points, limits)
  if next is some(point) and fits(@points.last_items(limits.max_length - 1) + [point], limits) {
    self = Guess { points: @points + [point] }
  } else if view.sky is :clear {
    @misses += 1
  } else {
    @cloudy_looks += 1
  }
}

fn Model.start(edit self) {
  last = @views.size - 1
  for middle in @neighbors_before(last) {
    for third in copy @views[last].points {
      for second in @free(@views[middle].points) {
        is_slow_enough = distance(second.position, third.position)
          <= @limits.max_speed * (third.time - second.time)
        is_known = @guesses.any(guess => guess.points.has(second) and guess.points.has(third))
        if is_slow_enough and not is_known and @traced_back(middle, second, third) is some(points) {
          @guesses.push(Guess { points })
        }
      }
    }
  }
}

fn Model.traced_back(self, middle: Int, second: Detection, third: Detection) -> List<Detection>? {
  for earlier in @neighbors_before(middle) {
    first = in_line([second, third], @free(@views[earlier].points), @limits) else continue
    if fits([first, second, third], @limits) { return [first, second, third] }
  }

  none
}

// Returns the views that can come just before this one in a track's first three, latest first.
fn Model.neighbors_before(self, later: Int) -> List<Int> {
  List.filled_by(later, back => later - 1 - back).filter(earlier => {
    both_clear = @views[earlier].sky is :clear and @views[later].sky is :clear
    gap = @views[earlier + 1..later].count(view => view.sky is :clear or not both_clear)
    gap <= @limits.max_misses
  })
}

fn Model.settle(edit self, is_last: Bool) -> List<List<Detection>> {
  limits = @limits
  last_pieces = @held.filter_map(pass => @last_piece(pass))
  var tracks = List<List<Detection>>(), reserved = List<Detection>()
  for guess in @guesses.sorted_by(each => rank(each.points)) {
    if guess.misses > limits.max_misses and not is_last and @views.last()?.sky == :cloudy {
      continue
    }

    better = last_pieces.filter(piece => rank(piece) < rank(guess.points))
    points = without(@free(guess.points), better + [reserved])
    if points.size < limits.min_length { continue }
    if not (is_last or guess.is_over(limits)) {
      reserved += points
      continue
    }

    kept = trimmed(points, limits)
    if is_reportable(kept, limits) {
      @take_all(kept)
      if not is_last and guess.points.size == limits.max_length and kept.size > limits.min_length {
        @held.push(Pass { won: kept, guess: Guess { points: kept } })
      } else {
        tracks.push(kept)
      }
    }
  }

  if is_last or @views.last()?.sky == :clear { tracks += @end_held(reserved, is_last) }

  @give_up_taken()
  tracks
}

fn Model.give_up_taken(edit self) {
  limits = @limits
  @guesses = @guesses
    .filter(guess => {
      not guess.is_over(limits) or is_reportable(trimmed(@free(guess.points), limits), limits)
    })
    .map(guess => Guess { ..guess, points: trimmed(@free(guess.points), limits) })
    .filter(guess => guess.points.size >= 3)
}

fn Model.continue_held(edit self, frame: Int) -> List<List<Detection>> {
  var tracks = List<List<Detection>>(), started = List<Guess>()
  for pass in replace(edit @held, []) {
    if not @has_continued(pass, frame) {
      @held.push(pass)
      continue
    }

    tracks.push(pass.won)
    if @next_guess(pass) is some(guess) { started.push(guess) }
  }

  @guesses += started
  tracks
}

fn Model.has_continued(self, pass: Pass, frame: Int) -> Bool {
  just_grown = @successors(pass).filter(next => next.points.last()?.frame == frame)
  @free(pass.guess.points).size >= @limits.min_length
    or just_grown.any(next => next.points.size >= @limits.min_length)
}

fn Model.next_guess(self, pass: Pass) -> Guess? {
  points = trimmed(@free(pass.guess.points), @limits)
  if @successors(pass).is_empty() and points.size >= 3 { Guess { points } } else { none }
}

fn Model.successors(self, pass: Pass) -> List<Guess> {
  further = @free(pass.guess.points)
  @guesses.filter(guess => {
    guess.points[0].frame > pass.won[pass.won.size - 1].frame
      and 0 < further.size
      and further.all(point => guess.points.has(point))
  })
}

fn Model.end_held(edit self, reserved: [Detection], is_last: Bool) -> List<List<Detection>> {
  before = self
  var tracks = List<List<Detection>>()
  for pass in replace(edit @held, []) {
    is_growing = pass.guess.misses <= @limits.max_misses
      or before.successors(pass).any(next => not next.is_over(@limits))
    if is_growing and not is_last {
      @held.push(pass)
      continue
    }

    own = before.last_piece(pass)
    better = before.held
      .filter_map(other => before.last_piece(other))
      .filter(piece => not (own is some(points) and rank(points) <= rank(piece)))
    further = without(@free(pass.guess.points), better + [reserved])
    for piece in pieces(pass.won, further, @limits) {
      @take_all(piece)
      tracks.push(piece)
    }
  }

  tracks
}

fn Model.last_piece(self, pass: Pass) -> List<Detection>? {
  pieces(pass.won, @free(pass.guess.points), @limits).get(1)
}

fn rank(points: [Detection]) -> (Int, F64) { (-points.size, errors(points).sum(e => e * e)) }

fn without(points: [Detection], rivals: [List<Detection>]) -> List<Detection> {
  points.filter(point => not rivals.any(rival => rival.has(point)))
}

fn pieces(full: [Detection], further: [Detection], limits: Settings) -> List<List<Detection>> {
  var first = copy full, last = copy further
  while last.size < limits.min_length { last.insert(0, first.pop() else panic("it's full")) }

  are_whole = [first, last].all(piece => is_reportable(piece, limits) and fits(piece, limits))
  if are_whole and not further.is_empty() { [first, last] } else { [full] }
}

fn Model.take_all(edit self, points: [Detection]) {
  @taken.extend(points.map(point => (point.frame, point.index)))
}

fn Model.free(self, points: [Detection]) -> List<Detection> {
  points.filter(point => not @taken.has((point.frame, point.index)))
}

fn is_reportable(points: [Detection], limits: Settings) -> Bool {
  points.size >= limits.min_length
    and travel(points) > 2.0 * limits.star_radius
    and List
      .filled_by(points.size - 1, at => max(travel(points[..=at]), travel(points[at + 1..])))
      .all(part => part > limits.star_radius)
}

fn travel(points: [Detection]) -> F64 {
  distance(points[0].position, points[points.size - 1].position)
}

fn Guess.is_over(self, limits: Settings) -> Bool {
  @misses > limits.max_misses or @points.size == limits.max_length
}

// Returns the one of a frame's points that is nearest to a line, if it's near enough.
fn in_line(line: [Detection], points: [Detection], limits: Settings) -> Detection? {
  expected = on_line(line, (try points.first()).time)
  points[try nearest(points.map(point => point.position), expected, limits.search_radius)]
}

fn trimmed(points: [Detection], limits: Settings) -> List<Detection> {
  var kept = copy points
  while kept.size >= 3 and not fits(kept, limits) {
    _ = kept.remove(errors(kept).find_max_by(error => error) else panic("not empty"))
  }

  kept
}

fn fits(points: [Detection], limits: Settings) -> Bool {
  errors(points).all(error => error <= limits.fit_tolerance)
}

fn errors(points: [Detection]) -> List<F64> {
  points.map(point => distance(point.position, on_line(points, point.time)))
}

// The textbook intercept of a least-squares line, with times counted from `time`.
fn on_line(points: [Detection], time: F64) -> Point {
  var t = 0.0, tt = 0.0, x = 0.0, y = 0.0, tx = 0.0, ty = 0.0
  for point in points {
    dt = point.time - time
    t += dt
    tt += dt * dt
    x += point.position.x
    y += point.position.y
    tx += dt * point.position.x
    ty += dt * point.position.y
  }

  determinant = F64(points.size) * tt - t * t
  Point { x: (tt * x - t * tx) / determinant, y: (tt * y - t * ty) / determinant }
}

fn nearest(points: [Point], center: Point, radius: F64) -> Int? {
  at = try points.find_min_by(point => distance(point, center))
  if distance(points[at], center) <= radius { at } else { none }
}

fn distance(a: Point, b: Point) -> F64 { ((a.x - b.x).powi(2) + (a.y - b.y).powi(2)).sqrt() }
