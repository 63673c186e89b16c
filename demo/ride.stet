// A simulated roller coaster. It runs lap after lap until a wheel bearing seizes, and then makes an
// emergency stop. Times are in tenths of a second, and speeds in tenths of a km/h.

pub type Speeds = [u16; 4]

pub data Section { name: Text, ticks: Int, exit_speed: Int }

const track: List<Section> = [
  Section { name: "station", ticks: 200, exit_speed: 80 },
  Section { name: "lift hill", ticks: 300, exit_speed: 100 },
  Section { name: "first drop", ticks: 40, exit_speed: 1040 },
  Section { name: "loop", ticks: 50, exit_speed: 820 },
  Section { name: "helix", ticks: 120, exit_speed: 560 },
  Section { name: "brake run", ticks: 60, exit_speed: 0 },
]

// This is in the twelfth lap, near the bottom of the first drop.
const bearing_fails_at = 11 * 770 + 533
const failing_wheel = 2
const braking_per_tick = 80

pub type Ride {
  pub readonly time: u32 = 0,
  section: Size = 0,
  ticks_in_section: Int = 0,
  speed: Int = 0,
  drag_percent: Int = 0,  // How far the failing wheel lags behind the train.
  pub readonly is_braking: Bool = false,
}

pub fn Ride.new() -> Ride { Ride {} }

// Moves on by one tick, and returns the section that the train has just entered, if any.
pub fn Ride.step(edit self) -> read Section? {
  @time += 1
  if @time >= bearing_fails_at { @drag_percent = min(@drag_percent + 2, 100) }
  if @is_braking {
    @speed = max(@speed - braking_per_tick, 0)
    return none
  }

  section = track[@section]
  @speed += (section.exit_speed - @speed) / (section.ticks - @ticks_in_section)
  @ticks_in_section += 1
  if @ticks_in_section < section.ticks { return none }

  @section = (@section + 1) % track.size
  @ticks_in_section = 0
  track[@section]
}

pub fn Ride.wheel_speeds(self) -> Speeds {
  var speeds = [u16(@speed); 4]
  speeds[failing_wheel] = u16(@speed * (100 - @drag_percent) / 100)
  speeds
}

pub fn Ride.apply_brakes(edit self) { @is_braking = true }
