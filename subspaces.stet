// Lines, planes and higher flats over an exact field, as values over named variables.

pub module
