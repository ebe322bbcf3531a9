// A switch and its motor. Nothing here depends on where it is, or on the cars.

import ./events { Arrival }

pub type Setting = straight | diverging

// What a motor's end contacts read.
pub type Contacts = straight | diverging | between

// The longest that a switch can take to move, in milliseconds.
export const max_throw_time = 60_000

pub type ThrowTime = Int where 0 <= it <= max_throw_time

pub type Switch {
  // The setting that it has, or is heading for.
  pub readonly setting: Setting = :straight,
  pub readonly throw_time: ThrowTime = 0,
  // How far the blades are from that setting, in milliseconds of travel.
  pub readonly time_left: ThrowTime = 0,
  pub readonly is_jammed: Bool = false,
} where time_left <= throw_time

// Returns how far the blades are from straight, in milliseconds of travel.
pub spec fn Switch.blades(self) -> Int {
  if @setting is :straight { @time_left } else { @throw_time - @time_left }
}

// Says whether a switch is as `was` would be, after some time with no commands.
pub spec fn Switch.follows(self, was: Switch, milliseconds: Int) -> Bool {
  @setting == was.setting
    and @throw_time == was.throw_time
    and @is_jammed == was.is_jammed
    and @time_left
      == if was.is_jammed { was.time_left } else { max(was.time_left - milliseconds, 0) }
}

// Returns the switch as it would be if it took a command after some time.
pub spec fn Switch.commanded(self, setting: Setting, after: Int) -> Switch {
  if @is_jammed { return self }
  time_left = max(@time_left - max(after, 0), 0)
  if setting == @setting { return Switch { ..self, time_left } }
  Switch { ..self, setting, time_left: @throw_time - time_left }
}

// Says whether an arrival would come in exactly this many milliseconds, with no more commands.
pub spec fn is_due(switches: [Switch], arrival: Arrival, milliseconds: Int) -> Bool {
  switch = switches.get(arrival.piece) else return false
  switch.is_due(arrival.setting, milliseconds)
}

pub spec fn Switch.is_due(self, setting: Setting, milliseconds: Int) -> Bool {
  not @is_jammed and @setting == setting and 0 < @time_left == milliseconds
}

pub fn Switch.new() -> Switch { Switch {} }

pub fn Switch.is_between(self) -> Bool { @time_left > 0 }

pub fn Switch.is_moving(self) -> Bool { @is_between() and not @is_jammed }

pub fn Switch.contacts(self) -> Contacts {
  if @is_between() { return :between }
  if @setting is :straight { :straight } else { :diverging }
}

pub fn Switch.set_throw_time(edit self, throw_time: ThrowTime) {
  proved require not @is_between()

  @throw_time = throw_time
}

pub fn Switch.set_jammed(edit self, is_jammed: Bool) { @is_jammed = is_jammed }

// Sends the blades toward a setting, and says whether there's an arrival to report at once. That's
// so if they're turned back before they've moved.
pub fn Switch.command(edit self, setting: Setting) -> Bool {
  if @is_jammed or setting == @setting { return false }
  @setting = setting
  @time_left = @throw_time - @time_left
  @throw_time > 0 and @time_left == 0
}

// Moves the blades on by one millisecond.
pub fn Switch.tick(edit self) {
  proved require @is_moving()

  @time_left -= 1
}
