// Sends pulses through linked cells that fire and then have to recover.

pub module

import ./recovery
import ./tissue

pub type Ticks = recovery.Ticks

pub const max_ticks = recovery.max_ticks

pub type Row = recovery.Row
pub type RecoveryTable = recovery.RecoveryTable
pub type TableProblem = recovery.TableProblem

pub type Link = tissue.Link
pub type Tissue = tissue.Tissue
pub type TissueProblem = tissue.TissueProblem
