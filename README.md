# vwap
Exact volume- and time-weighted average prices over sliding windows, as a library for C++.
