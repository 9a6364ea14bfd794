// The styles that several parts of the screen share.
import extra/tui { Style }
import ./forecast { Basis }

pub const bold = Style { bold: true }
pub const dim = Style { dim: true }
pub const caution = Style { color: :yellow }

// Each forecast has its own color wherever its times appear.
pub table of_basis(basis: Basis) -> Style {
  :limits  => Style { color: :cyan }
  :typical => Style { color: :magenta }
}
