# permanova
Tests whether labeled groups really differ, using only the distances between samples.
