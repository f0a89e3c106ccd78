// Times in these tests are counted from the midnight before the owner's last visit, at 07:00.
fn at(hour: Int, minute: Int = 0) -> Minute { hour * 60 + minute }

fn between(from: Minute, until: Minute) -> Need { Need { window: Window { from, until } } }

fn run_of(needs: List<Need>) -> Run {
  Run { start: at(7), limits: Limits { shortest: 11 * 60, longest: 13 * 60 }, needs }
}

test "wide windows get gaps of 12 hours" {
  run = run_of([between(at(17), at(22)), between(at(30), at(34))])
  expect run.find_times() == [at(19), at(31)]
  expect run_of([]).find_times().is_empty()
}

test "an earlier visit shifts so that a later window can be reached" {
  run = run_of([between(at(17), at(22)), between(at(32, 30), at(34))])
  expect run.find_times() == [at(19, 30), at(32, 30)]
  expect run.workable()[0] == Window { from: at(19, 30), until: at(20) }
}

test "a gap may equal a limit, but not pass it by a minute" {
  expect run_of([between(at(20), at(21))]).find_times() == [at(20)]
  expect run_of([between(at(20, 1), at(21))]).find_times().is_empty()
  expect run_of([between(at(17), at(18))]).find_times() == [at(18)]
  expect run_of([between(at(17), at(17, 59))]).find_times().is_empty()
}

test "the times stop at the first visit that can't work, though each pair of windows could" {
  early_then_late = [between(at(17), at(18)), between(at(29), at(34)), between(at(45), at(46))]
  expect run_of(early_then_late + [between(at(55), at(58))]).find_times() == [at(18), at(30)]
}

test "a wish is granted if it fits, and otherwise is missed by as little as possible" {
  window = Window { from: at(17), until: at(22) }
  expect run_of([Need { window, wish: at(18, 20) }]).find_times() == [at(18, 20)]
  expect run_of([Need { window, wish: at(21) }]).find_times() == [at(20)]
}

test "an excused gap is mended if it can be, and otherwise may stay but not get worse" {
  early = Need { window: Window { from: at(12), until: at(23) }, wish: at(16), excused_gap: at(9) }
  expect run_of([early]).find_times() == [at(18)]
  expect run_of([early, between(at(28), at(28))]).find_times() == [at(16), at(28)]
  expect run_of([early, between(at(26, 59), at(26, 59))]).find_times() == [at(18)]
}

type Small = Int where 0 <= it <= 6

// Tries every minute of every window.
fn times_by_brute_force(run: Run) -> Int {
  var possible: List<Minute> = [run.start]
  for i, need in run.needs {
    bounds =
      [run.limits.shortest, run.limits.longest, need.excused_gap else run.limits.longest].sorted()
    (shortest, longest) = (bounds[0], bounds[2])
    var next = List<Minute>()
    for time in need.window.from..=need.window.until {
      if possible.any(earlier => shortest <= time - earlier <= longest) { next.push(time) }
    }

    if next.is_empty() { return i }
    possible = next
  }

  run.needs.size
}

test "it times as many visits as brute force does" (
  slack: Small,
  drawn: List<(Small, Small, Small?)>,
) {
  var needs = List<Need>()
  for i, (offset, length, excuse) in drawn {
    from = (i + 1) * 720 + offset - 4
    needs.push(Need { ..between(from, from + length), excused_gap: excuse.map(it => 714 + 2 * it) })
  }

  run = Run { start: 0, limits: Limits { shortest: 719, longest: 719 + slack }, needs }
  expect run.find_times().size == times_by_brute_force(run)
}
