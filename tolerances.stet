// Shares an error allowance among many remote values, giving restless ones more slack so that
// totals stay accurate with fewer updates sent.

pub module

import ./src/coordinator
import ./src/messages
import ./src/policy
import ./src/source

pub type Range = messages.Range
pub type Recovery = messages.Recovery
pub type Report = messages.Report
pub type Resize = messages.Resize
pub type Run = messages.Run
pub type Stamp = messages.Stamp
pub type Width = messages.Width

pub type Source = source.Source
pub type SourceError = source.SourceError

pub type Coordinator = coordinator.Coordinator
pub type CoordinatorError = coordinator.CoordinatorError
pub type Interval = coordinator.Interval
pub type Options = coordinator.Options
pub type Percent = policy.Percent
pub type SetupError = coordinator.SetupError
pub type Sum = coordinator.Sum
