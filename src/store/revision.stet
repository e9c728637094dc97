pub module

import checker/register { Register }
import ./records

// Other folders can only use a Revision if they can name the types of its fields.
pub type History = records.History

// The register as one amendment left it, and what leads back from there to the earlier ones.
pub data Revision { number: Int, register: Register, history: History? }

// The first of the revisions that have been kept without a gap. Revision 0 needs no keeping.
pub fn Revision.earliest(self) -> Int { @history?.earliest else @number }
