// Exact average prices of one instrument, over the last minute and the last five minutes.
