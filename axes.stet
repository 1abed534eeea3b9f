// Builds a test matrix's axes from the version lists and the end-of-life table in a repository.

pub module
