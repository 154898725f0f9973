// Settings and readings are exact, so the figure that a caller sees is the one that a rule judged.

// Decibels, or for a power, decibels above a milliwatt (dBm).
pub type Db = Decimal(2)
