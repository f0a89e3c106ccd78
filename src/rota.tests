// These make changes that no mutation would, with none of the checks, for other modules' tests.

pub fn with_shifted_time(rota: Rota, index: Int, by_minutes: Int) -> Rota {
  var shifted = copy rota
  shifted.visits[index].time += by_minutes
  shifted
}

pub fn with_shortest_gap(rota: Rota, shortest: Int) -> Rota {
  Rota { ..rota, limits: Limits { ..rota.limits, shortest } }
}

pub fn with_first_helper(rota: Rota, helper_id: Text?) -> Rota {
  var changed = copy rota
  changed.visits[0].helper_id = helper_id
  changed
}

pub fn with_first_report(rota: Rota, report: Report?) -> Rota {
  var changed = copy rota
  changed.visits[0].report = report
  changed
}

pub fn with_dropped_ticks(rota: Rota, dropped_ticks: List<DroppedTick>) -> Rota {
  Rota { ..rota, dropped_ticks }
}

pub fn as_first_plan(rota: Rota) -> Rota { Rota { ..rota, is_confirmed: false } }
