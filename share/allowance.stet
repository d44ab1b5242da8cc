// How hard one engineer may shake things.
import ./curve { Curve }

// `standing` is none until a supervisor sets it.
pub data Allowance { standing: Curve? = none }
