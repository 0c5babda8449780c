// Sends pulses through linked cells that fire and then have to recover.

pub module

import ./recovery

pub type Ticks = recovery.Ticks

pub const max_ticks = recovery.max_ticks

pub type Row = recovery.Row
pub type RecoveryTable = recovery.RecoveryTable
pub type TableProblem = recovery.TableProblem
