// Scores how isolated each item is compared with its own neighborhood, by local outlier factor.

pub module
