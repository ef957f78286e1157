// Finds appointment times for several beauty treatments in one visit.
