# lof
Scores how isolated each item is compared with its own neighborhood, by local outlier factor. SPEC.md says what it's to do.
