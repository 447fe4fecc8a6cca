// Turns down input that can't be used. main prints the message, and exits with 2.
must only panic explicitly

pub data Refusal { message: Text }

pub fn refuse(take message: Text) -> never { fail Refusal { message } }
