// A value is the number of the change that made it.
type Step = change | replace | undo | redo

fn undo_all_the_way(take history: History<Int>, current: Int) -> List<Int> {
  var value = current, passed = List<Int>()
  while history.undo(edit value) { passed.push(value) }
  passed
}

test "whatever is done, Undo can reach each replaced value after the next change" (
  steps: List<Step>,
) {
  var history = History<Int>.new(2), value = 0, replaced = List<Int>()
  for i, step in steps {
    match step {
      :undo => _ = history.undo(edit value)
      :redo => _ = history.redo(edit value)
      :change | :replace => {
        before = value
        if step == :replace {
          history.keep_current()
          replaced.push(before)
        }

        history.record(before)
        value = i + 1
        passed = undo_all_the_way(history, value)
        expect passed[0] == before and not history.can_redo()
        expect replaced.all(each => passed.has(each)) and passed.size <= replaced.size + 2
      }
    }
  }
}

test "only the oldest ordinary changes are forgotten, and Redo goes back the same way" {
  var history = History<Int>.new(200)
  for before in 0..1310 {
    if before is 5 | 1007 { history.keep_current() }
    history.record(before)
  }

  expect undo_all_the_way(history, 1310) == List.filled_by(200, i => 1309 - i) + [1007, 5]
  var value = 1310, passed = List<Int>()
  while history.undo(edit value) {}
  while history.redo(edit value) { passed.push(value) }
  expect passed == [1007] + List.filled_by(201, i => 1110 + i)
}

test "a value that's been brought back is still kept" {
  var history = History<Int>.new(2), value = 1
  history.keep_current()
  history.record(0)
  expect history.undo(edit value) and value == 0
  for before in [0, 2, 3, 4] { history.record(before) }
  expect undo_all_the_way(history, 5) == [4, 3, 0]
}
