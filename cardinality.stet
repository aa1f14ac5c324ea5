// Checks whether the minimum and maximum counts on relationships between record types can be met by
// any finite data, and explains the cycles that forbid it.

pub module

import ./internal/chain as chains
import ./internal/model as models

pub type Model = models.Model
pub type ModelError = models.ModelError
pub type Relationship = models.Relationship
pub type Side = models.Side
pub type Bounds = models.Bounds
pub type End = models.End
pub type Step = chains.Step
pub type Chain = chains.Chain
