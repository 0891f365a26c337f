#include "stand_in_heap.hpp"

#include <malloc.h>

namespace {

// Counts the call, and makes it unless a test has it refused. `old` is the block that it replaces.
template <class Allocate>
void *counted(__int128 size, void *old, Allocate allocate) {
  heap::calls++;
  if (heap::calls == heap::refused_call || heap::bytes_held + size > heap::limit) return nullptr;
  size_t old_size = malloc_usable_size(old);
  void *block = allocate();
  if (block) heap::bytes_held += malloc_usable_size(block) - old_size;
  return block;
}

}  // namespace

extern "C" {
void *__real_malloc(size_t size);
void *__real_calloc(size_t count, size_t size);
void *__real_realloc(void *old, size_t size);
void __real_free(void *block);

void *__wrap_malloc(size_t size) {
  return counted(size, nullptr, [&] { return __real_malloc(size); });
}

void *__wrap_calloc(size_t count, size_t size) {
  return counted(count * size, nullptr, [&] { return __real_calloc(count, size); });
}

void *__wrap_realloc(void *old, size_t size) {
  return counted(size, old, [&] { return __real_realloc(old, size); });
}

void __wrap_free(void *block) {
  heap::calls++;
  heap::bytes_held -= malloc_usable_size(block);
  __real_free(block);
}
}
