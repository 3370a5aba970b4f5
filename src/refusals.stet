// The one way in which a command refuses its input. `main` prints the message, and exits with 1.

// The input can be read, but not used.
pub data Refused { message: Text }
