// Decides where the dish rests while it has no pass, and when it parks.

import ./mount { Mount, Position }

pub data Rest {
  // Where the dish heads in an idle second.
  place: Position,
  // How much of the park delay has gone by, in all the calls since the last one that had a pass.
  delay_spent: Size = 0,
}

// The rest that begins as a pass ends, given where the motors then stand.
pub fn Rest.after_pass(motors: Position, is_sheltering: Bool, mount: Mount) -> Rest {
  Rest { place: if is_sheltering { mount.storm.position } else { motors } }
}

// Takes the idle second that's about to begin. Once the dish has sheltered or parked, it rests in
// its storm position until the next pass.
pub fn Rest.spend_second(edit self, is_sheltering: Bool, mount: Mount) {
  parks = 0 < mount.park_delay <= @delay_spent
  if is_sheltering or parks { @place = mount.storm.position }
  if @delay_spent < mount.park_delay { @delay_spent += 1 }
}
