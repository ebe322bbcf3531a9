// A second, plain reading of a switch motor, which the random sessions check the library against.
// It follows where the blades are, where the library counts down to their arrival.

import /src/switches { Contacts, Setting }

pub data Blades {
  throw_time: Int = 0,
  heading: Setting = :straight,
  // From 0 at straight to the throw time at diverging.
  position: Int = 0,
  is_jammed: Bool = false,
  stored: Setting? = none,
}

fn Blades.goal(self) -> Int {
  if @heading is :straight { 0 } else { @throw_time }
}

pub fn Blades.contacts(self) -> Contacts {
  if @position != @goal() {
    :between
  } else if @heading is :straight {
    :straight
  } else {
    :diverging
  }
}

pub fn Blades.set_throw_time(edit self, throw_time: Int) {
  @throw_time = throw_time
  @position = @goal()
}

// Takes a command that was accepted, and says whether an arrival is due at once.
pub fn Blades.command(edit self, setting: Setting) -> Bool {
  @stored = none
  if @is_jammed { return false }
  was_between = @contacts() is :between
  @heading = setting
  was_between and @position == @goal()
}

pub fn Blades.store(edit self, setting: Setting) {
  @stored = if setting == @heading { none } else { setting }
}

// Lets a millisecond pass, and says whether an arrival is due in it.
pub fn Blades.step(edit self) -> Bool {
  if @is_jammed or @position == @goal() { return false }
  @position += if @heading is :straight { -1 } else { 1 }
  @position == @goal()
}
