// A small caller. It reads frames from standard input, and prints each track when it's released.
//
//   point X Y          a detected point
//   end TIME clear     the end of a frame, which is clear or cloudy
//   now                a request for the tracks in progress
//
// Blank lines and lines that begin with # are skipped. The settings are the defaults.
#include <cstdio>
#include <iostream>
#include <sstream>

#include "skylink.hpp"

namespace {

void print(const std::vector<skylink::Track> &tracks) {
  for (const auto &track : tracks) {
    const skylink::Motion &motion = track.motion;
    const char *kind = track.kind == skylink::Kind::slow ? "slow" : "track";
    std::printf("%s t=%.3f x=%.2f y=%.2f vx=%.4f vy=%.4f rms=%.2f points", kind, motion.time,
                motion.position.x, motion.position.y, motion.vx, motion.vy, track.rms_residual);
    for (const auto &detection : track.detections) {
      std::printf(" %lld:%lld", (long long)detection.frame, (long long)detection.index);
    }
    std::printf("\n");
  }
  if (std::fflush(stdout) != 0 || std::ferror(stdout)) throw std::runtime_error("can't write the tracks");
}

bool is_at_end(std::istream &words) {
  std::string extra;
  return !(words >> extra);
}

// Reads a whole word, since `>>` alone would take 1.5.5 for two numbers.
bool read_number(std::istream &words, double &number) {
  std::string word;
  words >> word;
  std::istringstream digits(word);
  return digits >> number && digits.eof();
}

void handle(skylink::Linker &linker, const std::string &line) {
  std::istringstream words(line);
  std::string command, sky;
  double x, y, time;
  if (!(words >> command) || command[0] == '#') return;

  if (command == "point" && read_number(words, x) && read_number(words, y) && is_at_end(words)) {
    linker.push(x, y);
  } else if (command == "end" && read_number(words, time) && words >> sky &&
             (sky == "clear" || sky == "cloudy") && is_at_end(words)) {
    print(linker.end_frame(time, sky == "clear" ? skylink::Sky::clear : skylink::Sky::cloudy));
  } else if (command == "now" && is_at_end(words)) {
    print(linker.release_now());
  } else {
    throw std::invalid_argument("expected `point X Y`, `end TIME clear|cloudy` or `now`");
  }
}

}  // namespace

int main() {
  std::ios::sync_with_stdio(false);
  long line_number = 0;
  try {
    skylink::Linker linker;
    for (std::string line; std::getline(std::cin, line);) {
      line_number++;
      handle(linker, line);
    }
    if (std::cin.bad()) throw std::runtime_error("can't read the input");
    print(linker.finish());
  } catch (const std::exception &error) {
    std::fprintf(stderr, "line %ld: %s\n", line_number, error.what());
    return 1;
  }
}
