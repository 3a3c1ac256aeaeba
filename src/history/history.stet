// Undo and redo. A history is stacks of steps, and a step is a stack of the changes in
// changes.stet. The calls that add to a step are in edits.stet.

part of shiftmap

// A family of maps with a history. It has the calls of a ShiftMaps, which say what they do, except
// that `set` replaces changing a value in place.
//
// Edits gather in the open step. A call that's refused, or whose handle finds nothing, is no edit.
//
// Only `remove` and a collision copy values. So `V: Copy` is asked for by those and by `new`, and
// not by the type, and a copy in any other call wouldn't compile. The calls' times leave out the
// cost of copying and dropping values, which is quadratic if entries pile onto one that grows.
pub type UndoableMaps<V: Owned> {
  // The maps as they are now, for code that reads a ShiftMaps.
  pub readonly now: ShiftMaps<V>,

  pub readonly limit: Int,
  open: Step<V>,

  // The next step to undo is the last of `past`, and the next to redo is the last of `future`.
  past: Deque<Step<V>> = Deque(),
  future: List<Step<V>> = [],
}
  // Every call keeps it sound. And no undo, redo or forgetting makes a handle or an id count as new
  // again, so none is given out twice.
  claim every pub method {
    if (old self).is_sound() { @is_sound() and @now.descends_from(old @now) }
  }

  // A step starts from the maps as they are before its first edit.
  claim every pub method {
    if (old self).is_sound() and not @has_edits() { @now.answers_like(@step_start()) }
  }

// A change that's waiting. For proofs, it has two states that it's known to lead between.
type Record<V: Owned> {
  change: Change<V>,
  from: ProofOnly<ShiftMaps<V>>,
  to: ProofOnly<ShiftMaps<V>>,
}

// The changes that lead to the other end of a step, if the last is applied first.
type Step<V: Owned> { records: List<Record<V>> = [], to: ProofOnly<ShiftMaps<V>> }

// Adds the change that leads back from `maps` to `before`.
fn Step.record(
  edit self,
  take change: Change<V>,
  maps: ProofOnly<ShiftMaps<V>>,
  before: ProofOnly<ShiftMaps<V>>,
) {
  claim not @records.is_empty() and identical(@to, old @to)
  claim if (old self).starts_at(before) and change.leads(maps, before) { @starts_at(maps) }

  @records.push(Record { change, from: maps, to: before })
}

// Applies a step, and returns the one that leads back.
fn ShiftMaps.apply_step(edit self, take step: Step<V>) -> Step<V> {
  spec is_valid = (old self).is_sound() and (old step).starts_at(old self)

  claim identical(result.to, old self)
  claim if is_valid {
    @descends_from(old self) and @stands_in_for(step.to) and result.starts_at(self)
  }

  var back = Step<V> { to: proof_only(self) }
  back.records.reserve(step.records.size)
  while not step.records.is_empty() {
    invariant if is_valid {
      @descends_from(old self) and step.starts_at(self) and back.starts_at(self)
    }

    spec (before, last) = (self, step.records[step.records.size - 1])
    Record { change, .. } = step.records.remove(step.records.size - 1)
    undone = @apply(change)
    back.record(undone, proof_only(self), proof_only(before))
    proof if is_valid {
      last.repeats(before, self)
      @stands_in_through(last.to, step.start(step.records.size))
    }
  }

  back
}

fn ShiftMaps.release_step(edit self, step: Step<V>) {
  claim if (old self).is_sound() { @descends_from(old self) and @stands_in_for(old self) }

  for record in step.records { @release(record.change) }
}

// Makes a family that can undo its latest `limit` steps.
pub fn UndoableMaps.new<V: Owned + Copy>(limit: Int) -> UndoableMaps<V> {
  require limit >= 0
  claim result.is_sound() and result.limit == limit
  claim result.undo_count() == 0 and result.redo_count() == 0 and not result.has_edits()

  now = ShiftMaps<V>.new()
  UndoableMaps { open: Step { to: proof_only(now) }, now, limit }
}

// How many finished steps there are to undo.
pub fn UndoableMaps.undo_count(self) -> Size { @past.size }

pub fn UndoableMaps.redo_count(self) -> Size { @future.size }

// Whether the open step has edits.
pub fn UndoableMaps.has_edits(self) -> Bool { not @open.records.is_empty() }

// Makes the open step the latest to undo, discards the steps to redo, and forgets the oldest step
// if the limit is passed. With no edits, it does nothing.
pub fn UndoableMaps.finish(edit self) {
  claim if not (old self).has_edits() { identical(self, old self) }
  claim if (old self).is_sound() {
    not @has_edits() and @now.answers_like(old @now) and every steps: Size {
      identical(@undo_goal(steps), (old self).undo_goal(steps))
        and identical(@redo_goal(steps), (old self).redo_goal(steps))
    }
  }

  claim if (old self).is_sound() and (old self).has_edits() {
    @undo_count() == min((old self).undo_count() + 1, @limit) and @redo_count() == 0
  }

  if not @has_edits() { return }
  @past.push_back(replace(edit @open, Step { to: proof_only(@now) }))
  for step in @future.take() {
    invariant if (old self).is_sound() {
      @now.descends_from(old @now) and @now.stands_in_for(old @now)
    }

    @now.release_step(step)
  }

  if @past.size > @limit and @past.pop_front() is some(step) {
    spec before = @now
    @now.release_step(step)
    proof if (old self).is_sound() { @now.stands_in_through(before, old @now) }
  }
}

// Takes back the open step's edits for good. The steps to undo and redo stay.
pub fn UndoableMaps.cancel(edit self) {
  claim not @has_edits() and @keeps_steps(old self)
  claim if (old self).is_sound() { @now.answers_like(@step_start()) }

  cancelled = @now.apply_step(replace(edit @open, Step { to: @open.to }))
  @now.release_step(cancelled)
}

// Finishes, and then takes back the latest step. If there would be none, it returns false and
// changes nothing.
pub fn UndoableMaps.undo(edit self) -> Bool {
  claim if (old self).is_sound() {
    result == ((old self).undo_goal(0) is not none)
      and @now.answers_like((old self).undo_goal(0) else old @now)
  }

  claim if (old self).is_sound() and not result { identical(self, old self) }
  claim if (old self).is_sound() and result { not @has_edits() and @is_just_before(old self) }

  // With a limit of 0, finishing would forget the open step, and so make its edits permanent.
  if @limit == 0 { return false }
  @finish()
  step = @past.pop_back() else return false
  spec goal = step.to
  @future.push(@apply_finished_step(step))
  proof if (old self).is_sound() {
    if @past.size > 0 { @past[@past.size - 1].also_starts_at(@now, goal) }
  }

  true
}

// Restores the step last undone, unless the open step has edits. It returns whether it did.
pub fn UndoableMaps.redo(edit self) -> Bool {
  claim result == ((old self).redo_goal(0) is not none)
  claim if not result { identical(self, old self) }
  claim if (old self).is_sound() and result { not @has_edits() and (old self).is_just_before(self) }

  if @has_edits() { return false }
  step = @future.pop() else return false
  @past.push_back(@apply_finished_step(step))
  proof if (old self).is_sound() {
    if @past.size > 1 { @past[@past.size - 2].also_starts_at(old @now, old @open.to) }
  }

  true
}

// Goes to the other end of a finished step, and returns the step that leads back.
fn UndoableMaps.apply_finished_step(edit self, take step: Step<V>) -> Step<V> {
  spec is_valid = (old @now).is_sound()
    and (old @now).stands_in_for(old @open.to)
    and (old step).starts_at(old @open.to)

  claim not @has_edits() and identical(result.to, old @now) and identical(@open.to, @now)
  claim if is_valid {
    @now.descends_from(old @now)
      and @now.stands_in_for(step.to)
      and result.starts_at(@now)
      and @open.starts_at(@now)
  }

  back = @now.apply_step(step)
  @open = Step { to: proof_only(@now) }
  back
}

// The calls that only read.

pub fn UndoableMaps.has_map(self, map: MapId) -> Bool { @now.has_map(map) }

pub fn UndoableMaps.size(self, map: MapId) -> Size {
  require @has_map(map)

  @now.size(map)
}

pub fn UndoableMaps.span(self, map: MapId) -> Span? {
  require @has_map(map)

  @now.span(map)
}

pub fn UndoableMaps.find(self, map: MapId, key: Int) -> Handle<V>? {
  require @has_map(map)

  @now.find(map, key)
}

pub fn UndoableMaps.at_or_after(self, map: MapId, key: Int) -> Entry<V>? {
  require @has_map(map)

  @now.at_or_after(map, key)
}

pub fn UndoableMaps.at_or_before(self, map: MapId, key: Int) -> Entry<V>? {
  require @has_map(map)

  @now.at_or_before(map, key)
}

pub fn UndoableMaps.entries(
  self,
  map: MapId,
  first: Int = Int.min_value(),
  last: Int = Int.max_value(),
) -> Entries<V> {
  require @has_map(map)

  @now.entries(map, first, last)
}

pub fn UndoableMaps.get(self, handle: Handle<V>) -> read V? { @now.get(handle) }

pub fn UndoableMaps.locate(self, handle: Handle<V>) -> Location? { @now.locate(handle) }

pub fn UndoableMaps.is_same_entry(self, a: Handle<V>, b: Handle<V>) -> Bool {
  @now.is_same_entry(a, b)
}

// The rest of this file is only for proofs. They keep a copy of the maps from the far end of each
// step, which a build drops.

// The maps as they were before the open step's edits.
pub spec fn UndoableMaps.step_start(self) -> ShiftMaps<V> { @open.to }

// The maps that an undo should bring back, after this many other undos.
pub spec fn UndoableMaps.undo_goal(self, steps: Int) -> ShiftMaps<V>? {
  if steps >= @limit { return none }
  if @has_edits() and steps == 0 { return @step_start() }
  (try @past.get(@past.size - steps - if @has_edits() { 0 } else { 1 })).to
}

pub spec fn UndoableMaps.redo_goal(self, steps: Int) -> ShiftMaps<V>? {
  if @has_edits() { return none }
  (try @future.get(@future.size - steps - 1)).to
}

// Whether two histories have the same states in the same order, and this is one step behind.
spec fn UndoableMaps.is_just_before(self, later: UndoableMaps<V>) -> Bool {
  later.undo_goal(0) is some(behind)
    and @now.answers_like(behind)
    and @redo_goal(0) is some(ahead)
    and later.now.answers_like(ahead)
    and @undo_count() + 1 == min(later.undo_count() + Int(later.has_edits()), @limit)
    and @redo_count() - 1 == (if later.has_edits() { 0 } else { later.redo_count() })
    and every steps: Size {
      identical(@undo_goal(steps), later.undo_goal(steps + 1))
        and identical(@redo_goal(steps + 1), later.redo_goal(steps))
    }
}

// Whether the maps are sound, and each step leads on from where the one before it ends. The claims
// take this as given, so a caller's own claims have to as well.
pub spec fn UndoableMaps.is_sound(self) -> Bool {
  @now.is_sound()
    and @open.starts_at(@now)
    and @past.size + @future.size <= @limit
    and (every i in 0..@past.size {
      @past[i].starts_at(if i + 1 < @past.size { @past[i + 1].to } else { @open.to })
    })
    and every i in 0..@future.size {
      @future[i].starts_at(if i + 1 < @future.size { @future[i + 1].to } else { @open.to })
    }
}
