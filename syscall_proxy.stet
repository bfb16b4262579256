// Suspends selected system calls, and lets a supervisor answer them.

pub module

import ./src/arguments

pub type Arguments = arguments.Arguments
pub type CopyError = arguments.CopyError
pub type Kind = arguments.Kind
pub type Position = arguments.Position
pub type Registers = arguments.Registers
pub type Signature = arguments.Signature
