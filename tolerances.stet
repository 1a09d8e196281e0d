// Shares an error allowance among many remote values, giving restless ones more slack so that
// totals stay accurate with fewer updates sent.

pub module

import ./src/coordinator
import ./src/errors
import ./src/messages
import ./src/options
import ./src/policy
import ./src/roster
import ./src/source

pub type Range = messages.Range
pub type Recovery = messages.Recovery
pub type Report = messages.Report
pub type Resize = messages.Resize
pub type Run = messages.Run
pub type Stamp = messages.Stamp
pub type Width = messages.Width

pub type Source = source.Source
pub type SourceError = source.SourceError

pub type Coordinator = coordinator.Coordinator
pub type CoordinatorError = errors.CoordinatorError
pub type Interval = options.Interval
pub type Options = options.Options
pub type Percent = policy.Percent
pub type SetupError = errors.SetupError
pub type Sum = roster.Sum
