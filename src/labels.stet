// Gives each group the list of outcomes that's labelled with its setting.

import ./outcomes { Outcome }

// The outcomes of runs that were measured with this setting.
pub data Labelled { setting: Text, outcomes: List<Outcome> }
