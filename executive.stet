// A priority executive that survives overload by restarting.

pub module

import ./core/memory

pub trait Memory = memory.Memory
pub type MemoryError = memory.MemoryError
pub type Ram = memory.Ram
