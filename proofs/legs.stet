// Shows that taking a whole leg at once comes to the same as taking each step when it's due.
part of walk

// What has to be true of a run for all of its steps to have its effect, and for none but the last
// to change what the other axis would do.
pub spec fn Course.is_run(self, place: Place, effort: Effort, axis: Axis, run: Run) -> Bool {
  opaque
  if not @desk.has(place) or run.effect != @effect(place, effort, axis) { return false }
  screen = @desk.screens[place.screen]
  direction = @direction(axis)
  stretch = horizon.stretch_from(place.point.along(axis), direction, run.steps)
  match run.effect {
    :glide => run.steps <= @desk.room(place, direction)
      and screen.is_clear_for(place.point, direction, run.steps)
      and (@amount(axis.other()) == 0
        or stretch.is_uneventful(@desk, @settings, place, @direction(axis.other())))
    :resist => effort.spent(direction) + run.steps <= screen.resistance_at(place.point, @settings)
    :cross(_) => run.steps == 1
    :stop | :press(_) => true
  }
}

// Either no step of the other axis is due before the leg's last, or the leg ends before either run.
pub spec fn Course.may_go_ahead(
  self,
  done: Progress,
  axis: Axis,
  steps: Int,
  run: Int,
  other_run: Int,
) -> Bool {
  last = done.along(axis) + steps
  other_done = done.along(axis.other())
  other_done >= @total(axis.other())
    or @is_earlier(axis, last, other_done + 1)
    or (steps < run and @is_earlier(axis, last, other_done + other_run))
}

pub proof fn leg_is_its_steps(
  course: Course,
  walker: Walker,
  done: Progress,
  axis: Axis,
  steps: Int,
  run: Run,
  other_run: Run,
) {
  spec other = axis.other()

  require 0 <= done.along(axis) and done.along(axis) + steps <= course.total(axis)
  require 0 <= done.along(other) <= course.total(other) and 1 <= steps <= run.steps
  require course.is_run(walker.place, walker.effort, axis, run)
  require done.along(other) == course.total(other)
    or course.is_run(walker.place, walker.effort, other, other_run)
  require course.may_go_ahead(done, axis, steps, run.steps, other_run.steps)

  claim course.finish(walker, done)
    == course.finish(course.repeat(walker, run.effect, axis, steps), done.after(axis, steps, 0))

  leg_can_finish_first(course, walker, done, axis, steps, run, other_run, 0, 0)
}

// Some steps into both runs, the rest of the leg can still be taken before the other axis's steps.
proof fn leg_can_finish_first(
  course: Course,
  walker: Walker,
  done: Progress,
  axis: Axis,
  steps: Int,
  run: Run,
  other_run: Run,
  taken: Int,
  other_taken: Int,
) {
  spec other = axis.other()

  require 0 <= done.along(axis) and done.along(axis) + steps <= course.total(axis)
  require 0 <= done.along(other) and done.along(other) + other_taken <= course.total(other)
  require 0 <= taken <= steps <= run.steps and 0 <= other_taken < other_run.steps
  require course.is_run(walker.place, walker.effort, axis, run)
  require done.along(other) == course.total(other)
    or course.is_run(walker.place, walker.effort, other, other_run)
  require course.may_go_ahead(done, axis, steps, run.steps, other_run.steps)
  require other_taken == 0 or steps < run.steps
  decreases steps - taken + other_run.steps - other_taken

  spec aside = course.repeat(walker, other_run.effect, other, other_taken)
  spec here = course.repeat(aside, run.effect, axis, taken)
  spec there = course.repeat(aside, run.effect, axis, steps)
  claim course.finish(here, done.after(axis, taken, other_taken))
    == course.finish(there, done.after(axis, steps, other_taken))

  if taken == steps { return }
  next = done.along(axis) + taken + 1
  last = done.along(axis) + steps
  other_next = done.along(other) + other_taken + 1
  takes_earlier_step(course, here, done.after(axis, taken, other_taken), axis)
  if other_next > course.total(other) or course.is_earlier(axis, next, other_next) {
    step_in_runs(course, walker, axis, run, other_run, taken, other_taken)
    leg_can_finish_first(course, walker, done, axis, steps, run, other_run, taken + 1, other_taken)
  } else {
    stays_earlier(course, axis, last, other_next, next, other_next)

    // The leg has overtaken this step, so neither run ends before it.
    prove steps < run.steps and other_taken + 1 < other_run.steps
    takes_earlier_step(course, there, done.after(axis, steps, other_taken), axis)
    stays_earlier(course, axis, last + 1, other_next, next, other_next)
    other_step_in_runs(course, walker, axis, run, other_run, taken, other_taken)
    other_step_in_runs(course, walker, axis, run, other_run, steps, other_taken)
    leg_can_finish_first(course, walker, done, axis, steps, run, other_run, taken, other_taken + 1)
  }
}

proof fn stays_earlier(
  course: Course,
  axis: Axis,
  step: Int,
  other_step: Int,
  sooner: Int,
  later: Int,
) {
  claim if course.is_earlier(axis, step, other_step) and sooner <= step and other_step <= later {
    course.is_earlier(axis, sooner, later)
  }
}

proof fn takes_earlier_step(course: Course, walker: Walker, done: Progress, axis: Axis) {
  spec other = axis.other()
  spec has_more = done.along(axis) < course.total(axis)
  spec other_has_more = done.along(other) < course.total(other)
  spec is_first = course.is_earlier(axis, done.along(axis) + 1, done.along(other) + 1)
  claim if has_more and (is_first or not other_has_more) {
    course.finish(walker, done) == course.finish(course.step(walker, axis), done.after(axis, 1, 0))
  } else if other_has_more {
    course.finish(walker, done) == course.finish(course.step(walker, other), done.after(axis, 0, 1))
  } else {
    true
  }
}

// Anywhere within both runs, a step along one axis has its run's effect.
proof fn step_in_runs(
  course: Course,
  walker: Walker,
  axis: Axis,
  run: Run,
  other_run: Run,
  taken: Int,
  other_taken: Int,
) {
  spec other = axis.other()

  require 0 <= taken < run.steps and 0 <= other_taken < other_run.steps
  require course.is_run(walker.place, walker.effort, axis, run)
  require other_taken == 0
    or (run.steps > 1
      and course.amount(axis) != 0
      and course.amount(other) != 0
      and course.is_run(walker.place, walker.effort, other, other_run))

  spec aside = course.repeat(walker, other_run.effect, other, other_taken)
  claim course.step(course.repeat(aside, run.effect, axis, taken), axis)
    == course.repeat(aside, run.effect, axis, taken + 1)

  ahead = course.repeat(walker, run.effect, axis, taken)
  run_keeps_its_effect(course, walker, axis, run, taken)
  if other_taken > 0 {
    runs_commute(course, walker, axis, run, other_run, taken, other_taken)
    other_run_keeps_effect(course, walker, axis, run, other_run, taken, other_taken)
  }

  here = course.repeat(aside, run.effect, axis, taken)
  prove course.effect(here.place, here.effort, axis) == run.effect
  prove course.repeat(here, run.effect, axis, 1)
    == course.repeat(aside, run.effect, axis, taken + 1)
}

// The same is true of the other axis, with the walker's steps in the same order.
proof fn other_step_in_runs(
  course: Course,
  walker: Walker,
  axis: Axis,
  run: Run,
  other_run: Run,
  taken: Int,
  other_taken: Int,
) {
  spec other = axis.other()

  require 0 <= taken < run.steps and 0 <= other_taken and other_taken + 1 < other_run.steps
  require course.amount(axis) != 0 and course.amount(other) != 0
  require course.is_run(walker.place, walker.effort, axis, run)
  require course.is_run(walker.place, walker.effort, other, other_run)

  spec before = course.repeat(walker, other_run.effect, other, other_taken)
  spec after = course.repeat(walker, other_run.effect, other, other_taken + 1)
  claim course.step(course.repeat(before, run.effect, axis, taken), other)
    == course.repeat(after, run.effect, axis, taken)

  step_in_runs(course, walker, other, other_run, run, other_taken, taken)
  runs_commute(course, walker, axis, run, other_run, taken, other_taken)
  runs_commute(course, walker, axis, run, other_run, taken, other_taken + 1)
}

proof fn run_keeps_its_effect(course: Course, walker: Walker, axis: Axis, run: Run, taken: Int) {
  require course.is_run(walker.place, walker.effort, axis, run) and 0 <= taken < run.steps

  spec ahead = course.repeat(walker, run.effect, axis, taken)
  claim course.effect(ahead.place, ahead.effort, axis) == run.effect
}

// Short of their last steps, two runs can be taken in either order.
proof fn runs_commute(
  course: Course,
  walker: Walker,
  axis: Axis,
  run: Run,
  other_run: Run,
  taken: Int,
  other_taken: Int,
) {
  spec other = axis.other()

  require 0 <= taken < run.steps and 0 <= other_taken < other_run.steps
  require course.is_run(walker.place, walker.effort, axis, run)
  require course.is_run(walker.place, walker.effort, other, other_run)

  claim course.repeat(
    course.repeat(walker, other_run.effect, other, other_taken),
    run.effect,
    axis,
    taken,
  )
    == course.repeat(
      course.repeat(walker, run.effect, axis, taken),
      other_run.effect,
      other,
      other_taken,
    )

  prove if run.effect is :press(_) and other_run.effect is :press(_) {
    run.effect == other_run.effect
  }
}

proof fn other_run_keeps_effect(
  course: Course,
  walker: Walker,
  axis: Axis,
  run: Run,
  other_run: Run,
  taken: Int,
  other_taken: Int,
) {
  spec other = axis.other()

  require 0 <= taken < run.steps and 0 < other_taken < other_run.steps and run.steps > 1
  require course.amount(axis) != 0 and course.amount(other) != 0
  require course.is_run(walker.place, walker.effort, axis, run)
  require course.is_run(walker.place, walker.effort, other, other_run)

  spec ahead = course.repeat(walker, run.effect, axis, taken)
  spec here = course.repeat(ahead, other_run.effect, other, other_taken)
  claim course.effect(here.place, here.effort, axis) == run.effect

  run_keeps_its_effect(course, walker, axis, run, taken)
  prove run.effect is not :cross(_) and other_run.effect is not :cross(_)
  prove course.effect(ahead.place, here.effort, axis) == run.effect
  if other_run.effect is :glide {
    screen = course.desk.screens[walker.place.screen]
    direction = course.direction(other)
    stretch = horizon.stretch_from(walker.place.point.along(other), direction, other_run.steps)
    prove course.desk.has(ahead.place) and ahead.place.screen == walker.place.screen
    prove stretch.is_uneventful(course.desk, course.settings, ahead.place, course.direction(axis))
    if run.effect is :glide {
      own = horizon.stretch_from(walker.place.point.along(axis), course.direction(axis), run.steps)
      same_barriers(screen, own, walker.place.point, ahead.place.point, direction, other_taken)
    }

    gliding_changes_nothing(course, ahead.place, here.effort, other, stretch, other_taken)
  }
}
