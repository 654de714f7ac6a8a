// The glide computer, which says whether a glider can finish without climbing again.
import ./glider { Glider, Speed }
import ./sky { Sky }

// Holds the height that would be left at the finish, or the height that's lacking.
pub type Report = reachable(spare: Int) | short(lacking: Int)

pub fn report(glider: Glider, speed: Speed) -> Report {
  spare = glider.height - glider.to_go() * speed.loss()
  if spare > 0 { :reachable(spare) } else { :short(-spare) }
}

// The move that a final glide makes, which is straight for the next turnpoint.
pub fn next_move(glider: Glider, speed: Speed) -> glider.Move {
  glider.toward(glider.leg.end, speed)
}

// This states the report's promise for the prover, by really flying the glide. The report is exact
// in still air, and rising air on the way can't spoil a glide that's reachable.
pub fn keeps_its_promise(start: Glider, speed: Speed, sky: Sky) -> Bool {
  require start.status is :flying, sky.sinks.is_empty()

  claim result
  claim terminates

  is_still = sky.thermals.is_empty()
  var flown = copy start
  spec spare = start.height - start.steps_to_go() * speed.loss()
  while flown.status is :flying {
    invariant flown.height - flown.steps_to_go() * speed.loss() >= spare
    invariant if is_still { flown.height - flown.steps_to_go() * speed.loss() == spare }
    decreases flown.steps_to_go()

    spec before = flown
    flown.fly(next_move(flown, speed), sky)
    prove flown.steps_to_go() == before.steps_to_go() - 1
    prove flown.height >= before.height - speed.loss()
    prove if is_still { flown.height == before.height - speed.loss() }
  }

  match report(start, speed) {
    :reachable(promised) => {
      flown.status is :finished
        and flown.height >= promised
        and (flown.height == promised or not is_still)
    }
    :short(_) => flown.status is :landed or not is_still
  }
}
