// Draws labelings of a graph in which neighbors tend to agree, by Swendsen-Wang sampling.

pub module

import ./chain
import ./model
import ./patches

pub type Model = model.Model
pub type ModelError = model.ModelError
pub type Label = model.Label
pub type Count = model.Count

pub type Chain = chain.Chain
pub type Start = chain.Start
pub type Patch = patches.Patch
