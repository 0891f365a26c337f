// The entry point of each test of the library's machine code. With the argument `oldest`, the tests
// run on the code for the oldest x86-64 processors.
#include <cstdint>
#include <cstdio>
#include <cstring>

// The library's runtime calls this as it loads, to choose among the versions of the vector code.
extern "C" void vwap_stet_set_processor_level(uint64_t level);

void run_tests();

int main(int argc, char **argv) {
  if (argc == 2 && std::strcmp(argv[1], "oldest") == 0) vwap_stet_set_processor_level(0);
  run_tests();
  std::printf("%s passed\n", argv[0]);
}
