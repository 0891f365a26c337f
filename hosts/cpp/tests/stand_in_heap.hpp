// The linker's --wrap sends the library's heap calls through stand_in_heap.cpp, which counts them
// and passes them on to the real heap.
#pragma once

#include <cstddef>
#include <cstdint>

namespace heap {

inline long calls = 0;
inline size_t bytes_held = 0;

// A test sets `limit` to stand for a machine that's short of memory, or `refused_call` to have just
// that call fail.
inline size_t limit = SIZE_MAX;
inline long refused_call = 0;

}  // namespace heap
