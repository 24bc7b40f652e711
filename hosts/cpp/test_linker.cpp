// Tests the library as C++ sees it: values, errors, memory and threads.
#include <cmath>
#include <cstdio>
#include <cstdlib>
#include <thread>

#include "skylink.hpp"

#define EXPECT(condition) expect(condition, #condition, __LINE__)

namespace {

using namespace skylink;

void expect(bool is_true, const char *what, int line) {
  if (is_true) return;
  std::fprintf(stderr, "test_linker.cpp:%d: failed: %s\n", line, what);
  std::exit(1);
}

template <class Error, class Call>
std::string thrown_by(Call call) {
  try {
    call();
  } catch (const Error &error) {
    return error.what();
  }
  return "";
}

// Shows the linker two stars and a mover, with cloud in frames 3 to 9.
std::vector<Track> cloudy_pass(Linker &linker) {
  for (int frame = 0; frame < 12; frame++) {
    const bool is_cloudy = frame >= 3 && frame < 10;
    if (!is_cloudy) {
      linker.push({{500, 500}, {700, 100}});
      linker.push(30.0 * frame, 100 - 5.0 * frame);
    }
    EXPECT(linker.end_frame(10.0 * frame, is_cloudy ? Sky::cloudy : Sky::clear).empty());
  }
  EXPECT(linker.stars().size() == 2 && linker.stars()[1].x == 700);
  return linker.finish();
}

void a_track_outlives_its_linker() {
  std::vector<Track> tracks;
  {
    Linker linker;
    tracks = cloudy_pass(linker);
  }
  EXPECT(tracks.size() == 1 && tracks[0].detections.size() == 5);

  const Track &track = tracks[0];
  EXPECT(track.motion.time == 48 && track.motion.vx == 3 && track.motion.vy == -0.5);
  EXPECT(track.rms_residual == 0 && track.kind == Kind::ordinary);
  EXPECT(track.position_at(200).x == 600 && track.position_at(200).y == 0);

  const Detection &last = track.detections[4];
  EXPECT(last.frame == 11 && last.index == 2 && last.time == 110);
  EXPECT(last.position.x == 330 && last.position.y == 45);
}

void a_request_returns_both_kinds_and_the_night_goes_on() {
  Linker linker;
  EXPECT(linker.release_now().empty());
  for (int frame = 0; frame < 150; frame++) {
    linker.push({{0.1 * frame, 0}, {0, 500}});
    if (frame >= 130) linker.push(50.0 * frame, 100);
    EXPECT(linker.end_frame(10.0 * frame).empty());
  }

  const auto tracks = linker.release_now();
  EXPECT(tracks.size() == 2 && tracks[0].kind == Kind::ordinary && tracks[1].kind == Kind::slow);
  for (const Track &track : tracks) EXPECT(track.detections.back().frame == 139);

  const auto rest = linker.finish();
  EXPECT(rest.size() == 1 && rest[0].detections.size() == 10 && rest[0].detections[0].frame == 140);
}

// Makes the same call in three frames, so that whatever it pushes becomes a star.
template <class Push>
std::vector<Point> stars_after(Push push) {
  Linker linker;
  for (int frame = 0; frame < 3; frame++) {
    push(linker);
    EXPECT(linker.end_frame(10.0 * frame).empty());
  }
  return linker.stars();
}

// It's a macro because a 0 that is passed on is no longer a null pointer.
#define PUSHED(...) stars_after([&](Linker &linker) { linker.push(__VA_ARGS__); })

bool is_just(const std::vector<Point> &points, double x, double y) {
  return points.size() == 1 && points[0].x == x && points[0].y == y;
}

void a_literal_zero_is_a_coordinate() { EXPECT(is_just(PUSHED(0, 40), 0, 40)); }

template <class... Number>
void any_two_numbers_are_a_point() {
  const auto expect_points = [](auto forty) {
    EXPECT(is_just(PUSHED(0, forty), 0, 40));
    EXPECT(is_just(PUSHED(0u, forty), 0, 40));
    EXPECT(is_just(PUSHED(0LL, forty), 0, 40));
    EXPECT(is_just(PUSHED(0.5, forty), 0.5, 40));
    EXPECT(is_just(PUSHED(forty, 0), 40, 0));
    EXPECT(is_just(PUSHED(forty, -0.5), 40, -0.5));
  };
  (expect_points(Number(40)), ...);
  EXPECT(is_just(PUSHED(0, 0), 0, 0));
  EXPECT(is_just(PUSHED(0L, -40L), 0, -40));
}

void a_pointer_or_a_vector_is_a_batch() {
  Point points[] = {{0, 40}, {7, 7}};
  const std::vector<Point> batch{{0, 40}};
  EXPECT(is_just(PUSHED(points, 1), 0, 40));
  EXPECT(is_just(PUSHED(batch.data(), batch.size()), 0, 40));
  EXPECT(is_just(PUSHED(batch), 0, 40));
  EXPECT(PUSHED(nullptr, 0).empty());
  EXPECT(PUSHED(NULL, size_t{0}).empty());
}

void refusals_say_why_and_change_nothing() {
  Settings settings = default_settings();
  settings.min_length = 2;
  EXPECT(thrown_by<Refused>([&] { Linker bad(settings); }) == "min_length is out of range");
  settings = default_settings();
  EXPECT(settings.slow_window == 360);
  settings.slow_window = -1;
  EXPECT(thrown_by<Refused>([&] { Linker bad(settings); }) == "slow_window is out of range");

  Linker linker;
  linker.push(nullptr, 0);
  EXPECT(linker.end_frame(-5).empty());
  linker.push(1, 1);
  EXPECT(thrown_by<Refused>([&] { linker.push({{0, 0}, {NAN, 0}}); }) ==
         "point 1 of the batch isn't finite");
  EXPECT(thrown_by<Refused>([&] { (void)linker.end_frame(NAN); }) == "the frame's time isn't finite");
  EXPECT(thrown_by<Refused>([&] { (void)linker.end_frame(-5); }) ==
         "the frame's time isn't later than the one before");
  EXPECT(thrown_by<Refused>([&] { (void)linker.finish(); }) ==
         "points were pushed, but their frame wasn't ended");
  EXPECT(thrown_by<Refused>([&] { (void)linker.release_now(); }) ==
         "points were pushed, but their frame wasn't ended");

  linker.discard_frame();
  const auto tracks = cloudy_pass(linker);
  EXPECT(tracks.size() == 1 && tracks[0].detections[0].frame == 1 && tracks[0].detections[0].index == 2);
}

void running_out_of_memory_stops_only_that_linker() {
  Linker small(default_settings(), 1 << 20), other;
  EXPECT(thrown_by<Stopped>([&] { small.push(std::vector<Point>(1 << 20)); }) != "");
  EXPECT(thrown_by<Stopped>([&] { (void)small.finish(); }) == "an earlier call stopped this linker");
  EXPECT(cloudy_pass(other).size() == 1);
}

// There are too few clear frames for `star_sightings`, and every star can reach every other.
void a_field_that_is_mostly_cloudy_takes_little_memory() {
  Settings settings = default_settings();
  settings.star_sightings = 5;
  std::vector<Point> stars;
  for (int i = 0; i < 20000; i++) stars.push_back({0.2 * i, std::fmod(M_SQRT2 * i * i, 4096)});

  Linker linker(settings, 32 << 20);
  for (int frame = 0; frame < 104; frame++) {
    const bool is_cloudy = frame >= 2 && frame < 102;
    linker.push(is_cloudy ? std::vector<Point>{{-1e4 * frame, 0}} : stars);
    EXPECT(linker.end_frame(10.0 * frame, is_cloudy ? Sky::cloudy : Sky::clear).empty());
  }
  EXPECT(thrown_by<Stopped>([&] { EXPECT(linker.finish().empty()); }) == "");
}

void linkers_run_side_by_side_and_leak_nothing() {
  std::vector<std::thread> threads;
  for (int i = 0; i < 4; i++) {
    threads.emplace_back([] {
      Linker linker(default_settings(), 1 << 20);
      for (int pass = 0; pass < 10000; pass++) EXPECT(cloudy_pass(linker).size() == 1);
    });
  }
  for (auto &thread : threads) thread.join();
}

}  // namespace

int main() {
  a_track_outlives_its_linker();
  a_request_returns_both_kinds_and_the_night_goes_on();
  a_literal_zero_is_a_coordinate();
  any_two_numbers_are_a_point<short, int, unsigned, long, size_t, float, double>();
  a_pointer_or_a_vector_is_a_batch();
  refusals_say_why_and_change_nothing();
  running_out_of_memory_stops_only_that_linker();
  a_field_that_is_mostly_cloudy_takes_little_memory();
  linkers_run_side_by_side_and_leak_nothing();
}
