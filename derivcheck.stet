// Checks hand-written derivatives against the slopes that it measures.

pub module

import ./checker/gate

pub type Bounds = gate.Bounds
