// The glide computer, which says whether a glider can finish without climbing again.
import ./glider { Glider, Speed }
import ./sky { Sky }

// Holds the height that would be left at the finish, or the height that's lacking.
pub type Report = reachable(spare: Int) | short(lacking: Int)

// Returns the height that a final glide would have left in still air.
pub spec fn margin(own: Glider, speed: Speed) -> Int {
  own.height - own.steps_to_go() * speed.loss()
}

pub fn report(glider: Glider, speed: Speed) -> Report {
  claim match result {
    :reachable(spare) => spare == margin(glider, speed) and spare > 0
    :short(lacking) => lacking == -margin(glider, speed) and lacking >= 0
  }

  spare = glider.height - glider.to_go() * speed.loss()
  if spare > 0 { :reachable(spare) } else { :short(-spare) }
}

// The move that a final glide makes, which is straight for the next turnpoint.
pub fn next_move(glider: Glider, speed: Speed) -> glider.Move {
  glider.toward(glider.leg.end, speed)
}

// Returns true if a glide from `start` to `end` bears out the margin that was reported at its
// start. Only the air that it met counts, so this covers a day that has sinking air elsewhere.
pub spec fn bears_out(start: Glider, end: Glider, speed: Speed) -> Bool {
  reported = margin(start, speed)
  is_still = every i in start.log.size..end.log.size { end.log[i].air == 0 }
  has_no_sink = every i in start.log.size..end.log.size { end.log[i].air >= 0 }
  (if reported > 0 and has_no_sink { end.status is :finished and end.height >= reported })
    and (if reported > 0 and is_still { end.height == reported })
    and if reported <= 0 and is_still {
      end.status is not :finished and margin(end, speed) == reported
    }
}

// Flies `next_move` to the end, to show the prover that such a glide ends, and ends as reported.
// `flight.fly` has the claim for the order that the player flies.
pub fn keeps_its_promise(start: Glider, speed: Speed, sky: Sky) -> Bool {
  require start.status is :flying, sky.sinks.is_empty()

  claim result
  claim terminates

  is_still = sky.thermals.is_empty()
  var flown = copy start
  spec spare = start.height - start.steps_to_go() * speed.loss()
  while flown.status is :flying {
    invariant flown.height - flown.steps_to_go() * speed.loss() >= spare
    invariant if is_still { flown.height - flown.steps_to_go() * speed.loss() == spare }
    decreases flown.steps_to_go()

    spec before = flown
    flown.fly(next_move(flown, speed), sky)
    prove flown.steps_to_go() == before.steps_to_go() - 1
    prove flown.height >= before.height - speed.loss()
    prove if is_still { flown.height == before.height - speed.loss() }
  }

  match report(start, speed) {
    :reachable(promised) => {
      flown.status is :finished
        and flown.height >= promised
        and (flown.height == promised or not is_still)
    }
    :short(_) => flown.status is :landed or not is_still
  }
}
