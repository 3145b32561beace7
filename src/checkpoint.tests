import ./fixtures { snapshot_of }

fn tally_of(customer: Size) -> Tally { Tally { window: Window { end: 10, customer }, count: 3 } }

// Two sources and two workers, with customers 0 to 3 between them.
fn full_draft() -> Draft {
  var draft = Draft(1, 2, 2)
  for index in 0..2 {
    draft.positions[index] = Position { offset: 6 }
    open = snapshot_of([tally_of(index), tally_of(index + 2)])
    draft.parts[index] = Part { open, closed: [] }
  }

  draft
}

test "a draft that lacks any one part isn't a checkpoint" {
  var draft = full_draft()
  index = each(0, 1)
  if each(true, false) { draft.positions[index] = none } else { draft.parts[index] = none }
  expect draft.complete() is none
}

test "two workers' windows are dealt out to one, three or five" {
  checkpoint = full_draft().complete() else panic("it's full")
  expect dealt_customers(checkpoint, 1) == [[0, 2, 1, 3]]
  expect dealt_customers(checkpoint, 3) == [[0, 3], [1], [2]]
  expect dealt_customers(checkpoint, 5) == [[0], [1], [2], [3], []]
}

fn dealt_customers(checkpoint: Checkpoint, workers: WorkerCount) -> List<List<Size>> {
  checkpoint.deal(workers).map(share => share.map(tally => tally.window.customer))
}
