// A small market-data handler. It reads trades in the instruments that its arguments name, and
// prints the averages after each one. A line adds a trade, cancels one or corrects one:
//   NANOSECONDS SYMBOL PRICE_IN_CENTS SIZE
//   cancel NANOSECONDS SYMBOL PRICE_IN_CENTS SIZE
//   correct NANOSECONDS SYMBOL PRICE_IN_CENTS SIZE NEW_PRICE_IN_CENTS NEW_SIZE
#include <algorithm>
#include <cctype>
#include <cstdio>
#include <cstdlib>
#include <iostream>
#include <map>
#include <sstream>
#include <string>

#include "vwap_engine.hpp"

namespace {

constexpr vwap::Setup setup = {.capacity = 100'000, .price_scale = 2};
constexpr int shown_scale = 4;
constexpr int64_t shown_unit = 10'000;

enum class Action { add, cancel, correct };

struct Message {
  Action action = Action::add;
  std::string symbol;
  vwap::Trade trade = {};
  int64_t new_price = 0, new_size = 0;  // Only a correction has these.
};

const char *describe(vwap::Refusal refusal) {
  switch (refusal) {
    case vwap::Refusal::bad_size: return "its size isn't positive";
    case vwap::Refusal::out_of_order: return "it's earlier than the last trade";
    case vwap::Refusal::ring_full: return "the ring is full";
    case vwap::Refusal::volume_overflow: return "the volume is too large";
    case vwap::Refusal::too_late: return "it's too late for both windows";
    case vwap::Refusal::not_found: return "no trade matches it";
  }
  __builtin_unreachable();
}

// The number has to be the whole of the next field.
bool read_number(std::istream &fields, int64_t &number) {
  return fields >> number && (fields.eof() || std::isspace(fields.peek()));
}

std::optional<Message> parse(const std::string &line) {
  Message message;
  std::istringstream fields(line);
  std::string word;
  fields >> word;
  if (word == "cancel") {
    message.action = Action::cancel;
  } else if (word == "correct") {
    message.action = Action::correct;
  } else {
    fields.seekg(0);
  }

  vwap::Trade &trade = message.trade;
  bool has_fields = read_number(fields, trade.time) && fields >> message.symbol &&
                    read_number(fields, trade.price) && read_number(fields, trade.size);
  if (has_fields && message.action == Action::correct) {
    has_fields = read_number(fields, message.new_price) && read_number(fields, message.new_size);
  }
  if (!has_fields || fields >> word) return std::nullopt;
  return message;
}

std::optional<vwap::Refusal> carry_out(const Message &message, vwap::Engine &engine) {
  switch (message.action) {
    case Action::add: return engine.add(message.trade);
    case Action::cancel: return engine.cancel(message.trade);
    case Action::correct: return engine.correct(message.trade, message.new_price, message.new_size);
  }
  __builtin_unreachable();
}

void print_average(const char *label, vwap::Average average) {
  const int64_t *units = std::get_if<int64_t>(&average);
  if (!units) {
    std::printf("  %s none", label);
    return;
  }
  std::printf("  %s %s%lld.%0*lld", label, *units < 0 ? "-" : "", std::llabs(*units / shown_unit),
              shown_scale, std::llabs(*units % shown_unit));
}

void on_message(const Message &message, int64_t feed_time, vwap::Engine &engine) {
  // The time on a cancel or a correction only names a trade, so the feed says how late it is.
  if (message.action != Action::add) engine.advance(feed_time);

  std::printf("%s", message.symbol.c_str());
  if (std::optional<vwap::Refusal> refusal = carry_out(message, engine)) {
    std::printf("  refused: %s\n", describe(*refusal));
    return;
  }
  print_average("vwap1m", engine.vwap(vwap::Window::one_minute, shown_scale));
  print_average("twap1m", engine.twap(vwap::Window::one_minute, shown_scale));
  print_average("vwap5m", engine.vwap(vwap::Window::five_minutes, shown_scale));
  print_average("twap5m", engine.twap(vwap::Window::five_minutes, shown_scale));
  std::printf("\n");
}

}  // namespace

int main(int argc, char **argv) {
  if (argc < 2) {
    std::fputs("usage: handler SYMBOL... < trades\n", stderr);
    return 2;
  }

  // Every engine is made before the first trade, since that's when it allocates.
  std::map<std::string, vwap::Engine> engines;
  for (int i = 1; i < argc; i++) engines.try_emplace(argv[i], setup);

  int64_t feed_time = INT64_MIN;  // The latest time on any line that adds a trade.
  std::string line;
  for (long number = 1; std::getline(std::cin, line) && !std::ferror(stdin); number++) {
    if (std::cin.eof()) {  // The input ended before the line's newline.
      std::fprintf(stderr, "line %ld is cut short\n", number);
      return 1;
    }
    std::optional<Message> message = parse(line);
    if (!message) {
      std::fprintf(stderr, "line %ld isn't a trade\n", number);
      return 1;
    }
    if (message->action == Action::add) feed_time = std::max(feed_time, message->trade.time);
    auto found = engines.find(message->symbol);
    if (found != engines.end()) on_message(*message, feed_time, found->second);
    if (std::fflush(stdout) != 0 || std::ferror(stdout)) {
      std::fputs("can't write the averages\n", stderr);
      return 1;
    }
  }

  if (std::ferror(stdin)) {
    std::fputs("can't read the trades\n", stderr);
    return 1;
  }
}
