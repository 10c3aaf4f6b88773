// One visit to a lake, from the first lap until the flock sets off.
import ./calls
import ./chance
import ./circuit { lap_ticks }
import ./effort
import ./formation { Formation }
import ./place { Place, Spot, clean_radius }
import ./swan { Swan, run_after }

pub const climb_ticks = 100
pub const glide_ticks = 280

// Each lap that the leader has circled takes this much off the migration.
pub const kilometers_a_lap = 10

// Each clean join adds this much to it.
pub const kilometers_a_clean_join = 10

// Where a swan left the water, and the spot that it's climbing to.
pub data Liftoff { run: Int, aim: Spot }

// What the swan at the front of the line is doing. `ticks` counts from when it began that.
pub type Attempt =
  | ready
  | running(ticks: Int)
  | climbing(liftoff: Liftoff, ticks: Int)
  | gliding_back(liftoff: Liftoff, ticks: Int)
  | paddling_back(run: Int, ticks: Int)

// Something that has just happened to the swan at the front of the line.
pub type Event =
  | started
  | lifted_off
  | let_go_too_soon
  | ran_out_of_lake
  | joined(place: Place, is_clean: Bool)
  | found_no_place(Spot)
  | splashed_down

pub type Round {
  pub readonly lake_length: Size,
  pub readonly laps: Int,
  pub readonly formation: Formation,
  // A swan stays at the front of the line until it has a place, or is back on the water.
  pub readonly line: List<Swan>,
  pub readonly attempt: Attempt = :ready,
  // The swan that comes to the front when this attempt ends.
  pub readonly next: Swan? = none,
  pub readonly ticks: Int = 0,
  pub readonly clean_joins: Size = 0,
  has_left_early: Bool = false,
}
  // The leader circles only so long.
  claim 0 <= @ticks <= @laps * lap_ticks and @laps <= u8.max_value()
  claim @attempt is :ready or not @line.is_empty()
  // At most one swan joins in a tick.
  claim @clean_joins <= @ticks
  // Only a waiting swan is ever next, and only while an attempt keeps it from the front.
  claim if @next is some(swan) { @line.has(swan) and @attempt is not :ready }
  // No swan is in the air without a run that was long enough for its weight, and fit in the lake.
  claim match @attempt {
    :running(ticks) => ticks >= 0 and run_after(ticks) <= @lake_length
    :climbing(liftoff, _) => @line[0].run_needed() <= liftoff.run <= @lake_length
    else => true
  }
  claim if @attempt is :climbing(_, ticks) { 0 <= ticks < climb_ticks }
  claim if @attempt is :climbing(liftoff, _) { chance.is_aim(@line[0], @lake_length, liftoff.aim) }
  // The flock is never sent off while a swan is on its way to it, and never gives up on it.
  claim not (@has_left_early and @attempt is :running(_) | :climbing(_, _))
  claim if @attempt is :running(_) | :climbing(_, _) { @is_worth_circling() }
  // Only time moves a swan that has finished its run, or changes the flock, and only time or a call
  // changes the line. This covers any control that's added later.
  claim every pub method except [tick, call] {
    identical(self, Round { ..old self, attempt: @attempt, has_left_early: @has_left_early })
      and (old @attempt is :ready | :running(_) or @attempt == old @attempt)
  }

pub fn Round.new(lake_length: Size, laps: u8, formation: Formation, line: List<Swan>) -> Round {
  claim identical(result, Round {
    lake_length,
    laps,
    formation,
    line,
    attempt: :ready,
    next: none,
    ticks: 0,
    clean_joins: 0,
    has_left_early: false,
  })

  Round { lake_length, laps, formation, line }
}

pub fn Round.laps_flown(self) -> Int { @ticks / lap_ticks }
pub fn Round.laps_left(self) -> Int { @laps - @laps_flown() }
pub fn Round.is_leader_spent(self) -> Bool { @ticks == @laps * lap_ticks }

// Whether any swan in the line has a chance of any open place, whatever it's doing now.
spec fn Round.is_worth_circling(self) -> Bool {
  any swan in @line {
    any place: Place {
      not @formation.is_taken(place) and chance.has_chance(swan, place, @lake_length)
    }
  }
}

// Whether a place is open, and this swan could get to it, given all the time that it needed.
pub fn Round.is_gap_for(self, swan: Swan, place: Place) -> Bool {
  not @formation.is_taken(place) and chance.can_reach(swan, place, @lake_length)
}

pub fn Round.has_gap_for(self, swan: Swan) -> Bool {
  claim result == any place: Place {
    not @formation.is_taken(place) and chance.has_chance(swan, place, @lake_length)
  }

  Place.all.any(place => @is_gap_for(swan, place))
}

pub fn Round.can_anyone_join(self) -> Bool {
  claim result == @is_worth_circling()

  @line.any(swan => @has_gap_for(swan))
}

pub fn Round.is_over(self) -> Bool {
  // The flock leaves when the laps run out, when every swan has a place, when no waiting swan can
  // reach one, or when it's sent.
  claim result
    == (@ticks >= @laps * lap_ticks
      or @line.size == 0
      or not @is_worth_circling()
      or @has_left_early)

  not @can_anyone_join() or @is_leader_spent() or @has_left_early
}

// How many kilometers the flock would migrate if it set off now.
pub fn Round.range(self) -> Int {
  // Each whole lap takes off 10 km, and never more laps than the leader has. Each clean join
  // adds 10.
  claim result == effort.fresh_range(@formation) - 10 * (@ticks / lap_ticks) + 10 * @clean_joins
  claim result >= 1000 - 10 * @laps

  @less_laps(effort.fresh_range(@formation) + @bonus())
}

// How many kilometers the clean joins have added.
pub fn Round.bonus(self) -> Int { kilometers_a_clean_join * @clean_joins }

// What's left of a fresh flock's range after the laps flown so far.
pub fn Round.less_laps(self, kilometers: Int) -> Int {
  kilometers - kilometers_a_lap * @laps_flown()
}

// How the running swan would leave the water if it were let go now. It climbs at the flock's own
// speed, so it ends up as far behind the leader as it began.
pub fn Round.liftoff(self) -> Liftoff? {
  // The spot is where the swan is, beside the leader, once both have flown on through the climb.
  claim match @attempt {
    :running(ticks) if run_after(ticks) >= @line[0].run_needed() => result is some(liftoff)
      and liftoff.run == run_after(ticks)
      and liftoff.aim.height == @line[0].climb_after(liftoff.run)
      and liftoff.aim.behind == circuit.behind_leader(
        @ticks + climb_ticks,
        liftoff.run + circuit.flock_speed * climb_ticks,
      )
    else => result is none
  }

  :running(ticks) = @attempt else return none
  run = run_after(ticks)
  height = try @line[0].climb_after(run)
  Liftoff { run, aim: Spot { behind: circuit.behind_leader(@ticks, run), height } }
}

// The place that the swan is climbing to, or would climb to if it were let go now.
pub fn Round.destination(self) -> Place? {
  // It's the nearest open place in reach, unless the leader will have left by the top of the climb.
  claim match @attempt {
    :running(_) if @liftoff() is some(liftoff) and @ticks + climb_ticks <= @laps * lap_ticks =>
      result == @formation.place_for(@line[0], liftoff.aim)
    :climbing(liftoff, ticks) if @ticks - ticks + climb_ticks <= @laps * lap_ticks =>
      result == @formation.place_for(@line[0], liftoff.aim)
    else => result is none
  }

  // So a round never ends with a swan on its way to a place.
  claim if @is_over() { result is none }

  (liftoff, climbed) = match @attempt {
    :climbing(current, ticks) => (current, ticks)
    else => (try @liftoff(), 0)
  }

  if climb_ticks - climbed > @laps * lap_ticks - @ticks { return none }
  @formation.place_for(@line[0], liftoff.aim)
}

// The player presses the button.
pub fn Round.hold(edit self) -> Event? {
  claim @attempt
    == if old @attempt is :ready and not @is_over() { :running(0) } else { old @attempt }
  claim identical(self, Round { ..old self, attempt: @attempt })
  claim result == if @attempt == old @attempt { none } else { some(Event.started) }

  if @is_over() or @attempt is not :ready { return none }
  @attempt = :running(0)
  :started
}

// The player lets go of the button.
pub fn Round.release(edit self) -> Event? {
  claim identical(self, Round { ..old self, attempt: @attempt })

  // A swan that has run far enough always lifts off, for the place that the player was shown.
  claim if old @attempt is :running(ticks) and not @is_over() {
    (@attempt is :climbing(_, _)) == (run_after(ticks) >= @line[0].run_needed())
      and @destination() == old @destination()
  }

  // One that hasn't run far enough paddles back, and one that isn't running is left alone.
  claim match old @attempt {
    :running(ticks) if not @is_over() => match old @liftoff() {
      some(liftoff) => result == :lifted_off and @attempt == :climbing(liftoff, 0)
      none => result == :let_go_too_soon and @attempt == :paddling_back(run_after(ticks), 0)
    }
    else => result is none and @attempt == old @attempt
  }

  if @is_over() or @attempt is not :running(_) { return none }
  if @liftoff() is some(liftoff) {
    proof a_liftoff_is_an_aim(self)
    @attempt = :climbing(liftoff, 0)
    return :lifted_off
  }

  @call_off()
  :let_go_too_soon
}

pub proof fn a_liftoff_is_an_aim(round: Round) {
  claim if round.liftoff() is some(liftoff) {
    chance.is_aim(round.line[0], round.lake_length, liftoff.aim)
  }

  liftoff = round.liftoff() else return
  moment = round.ticks % lap_ticks
  prove circuit.behind_leader(moment, liftoff.run)
    == circuit.behind_leader(round.ticks, liftoff.run)
}

// Ends a run without lifting off.
pub fn Round.call_off(edit self) {
  claim identical(self, Round { ..old self, attempt: @attempt })
  claim @attempt == match old @attempt {
    :running(ticks) => :paddling_back(run_after(ticks), 0)
    else => old @attempt
  }

  if @attempt is :running(ticks) { @attempt = :paddling_back(run_after(ticks), 0) }
}

// The player picks the swan that's to run next.
pub fn Round.call(edit self, swan: Swan) {
  // A call changes only the order of the line. It never costs a swan the place that's lit for it,
  // and never ends the round.
  claim identical(self, Round { ..old self, line: @line, next: @next })
  claim is_permutation(@line, old @line)
  claim @destination() == old @destination() and @is_over() == old @is_over()

  // The swan takes the front at once, or else waits for the one on the move in place of any other.
  claim if old @is_over() or not (old @line).has(swan) {
    identical(self, old self)
  } else if @attempt is :ready {
    calls.is_answered(swan, old @line, @line) and @line[0] == swan
  } else {
    @line == old @line and @next == swan
  }

  if @is_over() or not @line.has(swan) { return }
  if @attempt is :ready { calls.answer(swan, edit @line) } else { @next = swan }
}

// The flock may leave the rest behind, but not a swan that's on its way to it.
pub fn Round.can_leave(self) -> Bool {
  claim result == (@attempt is :ready | :gliding_back(_, _) | :paddling_back(_, _))

  @attempt is not (:running(_) | :climbing(_, _))
}

pub fn Round.leave_early(edit self) {
  claim identical(self, Round { ..old self, has_left_early: @has_left_early })
  claim if old @can_leave() { @is_over() } else { identical(self, old self) }

  if @can_leave() { @has_left_early = true }
}

// How long a swan takes to get back to the start after a run that didn't fly.
pub fn paddle_ticks(run: Int) -> Int { 30 + run / 35 }

// Moves everything on by a hundredth of a second.
pub fn Round.tick(edit self) -> Event? {
  claim if old @is_over() { identical(self, old self) } else { @ticks == old @ticks + 1 }
  claim @laps == old @laps and @lake_length == old @lake_length
  claim @has_left_early == old @has_left_early

  // A swan joins just when it has finished its climb and can reach an open place, and it takes the
  // nearest. Otherwise the formation stays as it is, and no swan leaves the line.
  claim match old @arrival() {
    some(aim) if (any place: Place { old @formation.can_take(old @line[0], aim, place) }) => result
        is some(:joined(place, _))
      and old @formation.is_best(old @line[0], aim, place)
      and @formation.members
        == old @formation.members + [formation.Member { swan: old @line[0], place }]
      and is_permutation(@line, old @line[1..])
    else => identical(@formation, old @formation) and is_permutation(@line, old @line)
  }

  // The join is clean just if the climb ends within 1.5 m of that place. It's then counted once,
  // and nothing else is ever counted.
  claim if result is some(:joined(place, is_clean)) {
    old @arrival() is some(aim) and is_clean == (place.squared_distance(aim) <= 150 * 150)
  }

  claim @clean_joins == old @clean_joins + if result is some(:joined(_, true)) { 1 } else { 0 }

  // That place doesn't change on the way up, and is the one that the swan gets.
  claim if old @attempt is :climbing(_, _) {
    match result {
      some(:joined(place, _)) => old @destination() == place
      some(_) => old @destination() is none
      none => @destination() == old @destination()
    }
  }

  // Each stage of an attempt lasts its own time, and leads to just one other.
  claim if not old @is_over() {
    match old @attempt {
      :ready => @attempt is :ready and result is none
      :running(ticks) => if run_after(ticks + 1) <= @lake_length {
        @attempt is :running(later) and later == ticks + 1 and result is none
      } else {
        @attempt == :paddling_back(run_after(ticks), 0) and result == :ran_out_of_lake
      }
      :climbing(liftoff, ticks) => if ticks + 1 < climb_ticks {
        @attempt == :climbing(liftoff, ticks + 1) and result is none
      } else if old @destination() is some(place) {
        @attempt is :ready and result is some(:joined(taken, _)) and taken == place
      } else {
        @attempt == :gliding_back(liftoff, 0) and result == :found_no_place(liftoff.aim)
      }
      :gliding_back(liftoff, ticks) => if ticks + 1 < glide_ticks {
        @attempt == :gliding_back(liftoff, ticks + 1) and result is none
      } else {
        @attempt is :ready and result == :splashed_down
      }
      :paddling_back(run, ticks) => result is none
        and if ticks + 1 < paddle_ticks(run) {
          @attempt == :paddling_back(run, ticks + 1)
        } else {
          @attempt is :ready
        }
    }
  }

  // A swan that missed lands at the back of the line. As any attempt ends, the swan that was called
  // comes to the front, and the others always keep their order.
  spec uncalled = match result {
    some(:joined(_, _)) => old @line[1..]
    some(:splashed_down) => old @line[1..] + old @line[..1]
    else => old @line[..]
  }

  claim if @attempt is :ready {
    calls.is_answered(old @next, uncalled, @line)
  } else {
    @line == old @line and @next == old @next
  }

  if @is_over() { return none }
  @ticks += 1
  match @attempt {
    :ready => none
    :running(ticks) => @run_on(ticks + 1)
    :climbing(liftoff, ticks) => @climb_on(liftoff, ticks + 1)
    :gliding_back(liftoff, ticks) => @glide_on(liftoff, ticks + 1)
    :paddling_back(run, ticks) => @paddle_on(run, ticks + 1)
  }
}

// The spot that a swan's climb will end at in the next tick, if one does.
spec fn Round.arrival(self) -> Spot? {
  :climbing(liftoff, ticks) = @attempt else return none
  if ticks + 1 >= climb_ticks and not @is_over() { liftoff.aim } else { none }
}

fn Round.run_on(edit self, ticks: Int) -> Event? {
  proved require @attempt is :running(_) and ticks >= 0

  if run_after(ticks) > @lake_length {
    @call_off()
    return :ran_out_of_lake
  }

  @attempt = :running(ticks)
  none
}

fn Round.climb_on(edit self, liftoff: Liftoff, ticks: Int) -> Event? {
  proved require @attempt is :climbing(current, _) and current == liftoff and ticks >= 0
  proved require @clean_joins < @ticks

  if ticks < climb_ticks {
    @attempt = :climbing(liftoff, ticks)
    return none
  }

  if @formation.admit(@line[0], liftoff.aim) is some(place) {
    _ = @line.remove(0)
    end_attempt(edit @attempt, edit @next, edit @line)
    is_clean = place.is_within(clean_radius, liftoff.aim)
    if is_clean { @clean_joins += 1 }
    return :joined(place, is_clean)
  }

  @attempt = :gliding_back(liftoff, 0)
  :found_no_place(liftoff.aim)
}

// A swan that has flown lands at the back of the line, so one that can't find a place never holds
// up the others, unless it's called again.
fn Round.glide_on(edit self, liftoff: Liftoff, ticks: Int) -> Event? {
  proved require @attempt is :gliding_back(_, _)

  if ticks < glide_ticks {
    @attempt = :gliding_back(liftoff, ticks)
    return none
  }

  @line.push(@line.remove(0))
  end_attempt(edit @attempt, edit @next, edit @line)
  :splashed_down
}

// A swan that never left the water keeps its turn, unless another is called.
fn Round.paddle_on(edit self, run: Int, ticks: Int) -> Event? {
  proved require @attempt is :paddling_back(_, _)

  if ticks < paddle_ticks(run) {
    @attempt = :paddling_back(run, ticks)
  } else {
    end_attempt(edit @attempt, edit @next, edit @line)
  }

  none
}

// However an attempt ends, the swan that was called comes to the front, ready to run. This takes
// just the fields that it needs, since the round's claims may not hold until it has finished.
fn end_attempt(edit attempt: Attempt, edit next: Swan?, edit line: List<Swan>) {
  attempt = :ready
  calls.answer(next.take(), edit line)
}
