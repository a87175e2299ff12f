# subspaces
Lines, planes and higher flats over an exact field, as values.
