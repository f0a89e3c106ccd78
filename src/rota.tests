// Moves the first visit by some minutes, with none of the checks, for state.tests.
pub fn with_first_time(rota: Rota, shift: Int) -> Rota {
  var shifted = copy rota
  shifted.visits[0].time += shift
  shifted
}
