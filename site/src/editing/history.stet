// The versions of a plan that Undo and Redo go through. The oldest are forgotten, unless they've
// been marked to be kept.
data Version<T> { value: T, is_kept: Bool }

// The current version's value is held by the caller. Both lists run from the oldest to the newest.
pub type History<T> {
  max_ordinary: Size,
  past: List<Version<T>> = [],
  is_current_kept: Bool = false,
  future: List<Version<T>> = [],
}

pub fn History.new<T>(max_ordinary: Size) -> History<T> { History { max_ordinary } }

pub fn History.can_undo(self) -> Bool { not @past.is_empty() }
pub fn History.can_redo(self) -> Bool { not @future.is_empty() }

spec fn timeline<T>(history: History<T>, current: T) -> [Version<T>] {
  history.past + [Version { value: current, is_kept: history.is_current_kept }] + history.future
}

spec fn kept<T>(versions: [Version<T>]) -> [Version<T>] { versions.filter(it => it.is_kept) }

pub fn History.keep_current(edit self) {
  claim identical(self, History { ..old self, is_current_kept: true })

  @is_current_kept = true
}

// Adds a step for a change that's been made to `before`.
pub fn History.record<T: Copy>(edit self, take before: T) {
  // Undo can reach each version that was to be kept, wherever it was, and in the same order.
  claim identical(kept(@past), kept(timeline(old self, before)))

  @past.push(Version { value: before, is_kept: @is_current_kept })

  // Redo is given up, so any kept versions that were ahead are put where Undo passes through them.
  ahead = @future.filter(it => it.is_kept)
  if not ahead.is_empty() { @past += ahead + [Version { value: before, is_kept: false }] }
  (@is_current_kept, @future) = (false, [])
  forget_oldest(edit @past, @max_ordinary)
}

fn forget_oldest<T>(edit past: List<Version<T>>, max_ordinary: Size) {
  claim identical(kept(past), kept(old past))

  while past.count(it => not it.is_kept) > max_ordinary {
    _ = past.remove(past.find_where(it => not it.is_kept) else panic("they've been counted"))
  }
}

// Returns false if there's nothing to undo.
pub fn History.undo(edit self, edit value: T) -> Bool {
  claim identical(timeline(self, value), timeline(old self, old value))
  claim result == old @can_undo() and @past.size == max(old @past.size - 1, 0)

  earlier = @past.pop() else return false
  @future.insert(0, @swap_in(earlier, edit value))
  true
}

// Returns false if there's nothing to redo.
pub fn History.redo(edit self, edit value: T) -> Bool {
  claim identical(timeline(self, value), timeline(old self, old value))
  claim result == old @can_redo() and @future.size == max(old @future.size - 1, 0)

  if @future.is_empty() { return false }
  later = @future.remove(0)
  @past.push(@swap_in(later, edit value))
  true
}

// Makes a version the current one, and returns the one that was.
fn History.swap_in(edit self, take version: Version<T>, edit value: T) -> Version<T> {
  Version {
    value: replace(edit value, version.value),
    is_kept: replace(edit @is_current_kept, version.is_kept),
  }
}
