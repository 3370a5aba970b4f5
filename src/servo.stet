// A model of the motor, for proofs. It knows only the commands that it's sent, and shares no code
// with the toy that it judges.

// `unheeded` has a command for each tick of the motor's lag, oldest first.
pub spec data Servo { position: Int, unheeded: List<Int> }

pub spec fn Servo.is_at_rest(self, lag: Int) -> Bool {
  @position == 0 and @unheeded.size == lag and every command in @unheeded { command == 0 }
}

// The motor a tick later. It moves one step toward the command that was sent the lag ago.
pub spec fn Servo.after(self, command: Int) -> Servo {
  commands = @unheeded + [command]
  step = if @position < commands[0] { 1 } else if @position > commands[0] { -1 } else { 0 }
  Servo { position: @position + step, unheeded: commands[1..] }
}
