// Simulates a busy night whose movers are known, and scores the tracks against them.
//
//   test_night FRAMES CLOUD_LENGTH [FRAMES_PER_REQUEST]
//
// Frames are 10 seconds apart, and a cloud comes after every 200 clear ones. A second linker, with
// slow tracks off, has to give the same ordinary tracks. Without the last argument, `release_now` is
// never called.
#include <algorithm>
#include <chrono>
#include <cmath>
#include <cstdio>
#include <cstdlib>
#include <map>
#include <random>
#include <set>

#include "skylink.hpp"

namespace {

using namespace skylink;

constexpr double field = 4096, jitter = 0.3, start_time = 1.8e9;
constexpr int star_count = 20000, specks_per_frame = 300, clear_length = 200;
constexpr int not_a_mover = -1;

// The standard fixes this engine's numbers, but not those of its distributions.
std::mt19937_64 engine(1);
double uniform(double low = 0, double high = 1) { return low + (high - low) * (engine() >> 11) * 0x1p-53; }
double normal() {
  const double radius = std::sqrt(-2 * std::log(1 - uniform()));
  return radius * std::cos(uniform(0, 2 * M_PI));
}
Point anywhere() { return {uniform(0, field), uniform(0, field)}; }

struct Star {
  Point position;
  double chance_seen;
};

struct Mover {
  Point position;
  double dx, dy;  // per frame
  int frames_left;
  int clear_sightings = 0;
};

struct Night {
  std::vector<Star> stars;
  std::vector<Mover> movers;
  std::vector<std::map<int64_t, int>> mover_at;  // For each frame, the mover at each index.

  Night() {
    for (int i = 0; i < star_count; i++) stars.push_back({anywhere(), std::min(1.0, uniform(0.2, 2))});
  }

  // Cloud hides most of what is real, and none of the specks.
  std::vector<Point> expose(Sky sky) {
    const double clarity = sky == Sky::clear ? 1 : 0.1;
    const double speed = 2 * std::pow(45, uniform()), heading = uniform(0, 2 * M_PI);
    movers.push_back({anywhere(), speed * std::cos(heading), speed * std::sin(heading), int(uniform(10, 60))});

    std::vector<Point> points;
    auto see = [&](Point at) { points.push_back({at.x + jitter * normal(), at.y + jitter * normal()}); };
    for (const Star &star : stars) {
      if (uniform() < star.chance_seen * clarity) see(star.position);
    }
    for (int i = 0; i < specks_per_frame; i++) points.push_back(anywhere());

    mover_at.emplace_back();
    for (size_t id = 0; id < movers.size(); id++) {
      Mover &mover = movers[id];
      if (mover.frames_left-- <= 0) continue;
      const Point at = mover.position = {mover.position.x + mover.dx, mover.position.y + mover.dy};
      if (std::min(at.x, at.y) < 0 || std::max(at.x, at.y) > field || uniform() > 0.9 * clarity) continue;
      mover_at.back()[points.size()] = id;
      mover.clear_sightings += sky == Sky::clear;
      see(at);
    }
    return points;
  }

  int source_of(const Detection &detection) const {
    const auto &frame = mover_at.at(detection.frame);
    const auto found = frame.find(detection.index);
    return found == frame.end() ? not_a_mover : found->second;
  }
};

void expect(bool is_true, const char *what) {
  if (is_true) return;
  std::printf("FAILED: %s\n", what);
  std::exit(1);
}

// The offsets from a least-squares fit add up to zero, both as they are and weighted by time.
void check_fit(const Track &track) {
  double x = 0, y = 0, tx = 0, ty = 0, squares = 0;
  const double span = track.detections.back().time - track.detections.front().time;
  for (const Detection &seen : track.detections) {
    const Point fitted = track.position_at(seen.time);
    const double dx = seen.position.x - fitted.x, dy = seen.position.y - fitted.y;
    const double weight = (seen.time - track.motion.time) / span;
    x += dx;
    y += dy;
    tx += weight * dx;
    ty += weight * dy;
    squares += dx * dx + dy * dy;
  }
  for (const double sum : {x, y, tx, ty}) expect(std::abs(sum) < 1e-9, "the motion is the least-squares fit");
  expect(std::abs(track.rms_residual - std::sqrt(squares / track.detections.size())) < 1e-12,
         "rms_residual is that of the track's points");
}

void check_rules(const std::vector<Track> &tracks, const Settings &settings) {
  std::set<std::pair<int64_t, int64_t>> used;
  for (const Track &track : tracks) {
    expect(int64_t(track.detections.size()) >= settings.min_length, "a track has the minimum length");
    std::set<int64_t> frames;
    for (const Detection &seen : track.detections) {
      expect(used.insert({seen.frame, seen.index}).second, "no detection is in two tracks");
      expect(frames.insert(seen.frame).second, "a track has one point per frame");
      const Point fitted = track.position_at(seen.time);
      expect(std::hypot(seen.position.x - fitted.x, seen.position.y - fitted.y) <= settings.fit_tolerance,
             "each point is within the tolerance");
    }
    check_fit(track);
  }
}

// A track is true if more than half of its points are one mover's. Returns that mover, or
// `not_a_mover`, and how many of the points are its.
std::pair<int, int> main_source(const Track &track, const Night &night) {
  std::map<int, int> votes;
  for (const Detection &seen : track.detections) votes[night.source_of(seen)]++;
  const auto [source, count] = *std::max_element(votes.begin(), votes.end(), [](auto a, auto b) {
    return a.second < b.second;
  });
  return {2 * count > int(track.detections.size()) ? source : not_a_mover, count};
}

void check_score(const std::vector<Track> &tracks, const Night &night) {
  std::set<int> found;
  int false_tracks = 0, right_points = 0, wrong_points = 0;
  for (const Track &track : tracks) {
    const auto [source, count] = main_source(track, night);
    if (source == not_a_mover) {
      false_tracks++;
    } else {
      found.insert(source);
      right_points += count;
      wrong_points += track.detections.size() - count;
    }
  }

  int visible = 0, missed = 0;
  for (size_t id = 0; id < night.movers.size(); id++) {
    if (night.movers[id].clear_sightings < 8) continue;
    visible++;
    missed += !found.count(id);
  }

  std::printf("%zu ordinary tracks, of which %d are false. The others have %d right points and %d wrong ones.\n",
              tracks.size(), false_tracks, right_points, wrong_points);
  std::printf("%d movers were in 8 or more clear frames, and %d of them were missed.\n", visible, missed);
  expect(visible > 0 && missed * 100 <= visible, "99% of the movers are found");
  expect(false_tracks * 100 <= int(tracks.size()), "99% of the tracks are true");
  expect(wrong_points * 100 <= right_points, "99% of their points are right");
}

// A linker, and what it has cost and returned.
struct Run {
  Linker linker;
  std::vector<Track> tracks, ordinary;
  double total_seconds = 0, slowest = 0;
  size_t most_memory = 0;

  explicit Run(const Settings &settings) : linker(settings) {}

  template <class Call>
  void timed(Call call) {
    const auto start = std::chrono::steady_clock::now();
    const std::vector<Track> returned = call(linker);
    const double seconds = std::chrono::duration<double>(std::chrono::steady_clock::now() - start).count();
    total_seconds += seconds;
    slowest = std::max(slowest, seconds);
    most_memory = std::max(most_memory, linker.memory_used());
    for (const Track &track : returned) {
      tracks.push_back(track);
      if (track.kind == Kind::ordinary) ordinary.push_back(track);
    }
  }

  void print_cost(const char *name, int frames) const {
    std::printf("%s: %.1f ms a frame, and the slowest call %.0f ms. It held at most %.1f MB.\n", name,
                1e3 * total_seconds / frames, 1e3 * slowest, most_memory / 1e6);
  }
};

bool have_same_points(const Track &a, const Track &b) {
  return std::equal(a.detections.begin(), a.detections.end(), b.detections.begin(), b.detections.end(),
                    [](const Detection &p, const Detection &q) { return p.frame == q.frame && p.index == q.index; });
}

}  // namespace

int main(int argc, char **argv) {
  expect(argc == 3 || argc == 4, "usage: test_night FRAMES CLOUD_LENGTH [FRAMES_PER_REQUEST]");
  const int frames = std::stoi(argv[1]), cloud_length = std::stoi(argv[2]);
  const int frames_per_request = argc == 4 ? std::stoi(argv[3]) : 0;

  Night night;
  Settings without_slow = default_settings();
  without_slow.slow_window = 0;
  Run on(default_settings()), off(without_slow);
  auto call_both = [&](auto call) {
    on.timed(call);
    off.timed(call);
    expect(on.ordinary.size() == off.tracks.size(), "slow tracks don't change when an ordinary one comes");
  };

  for (int frame = 0; frame < frames; frame++) {
    const Sky sky = frame % (clear_length + cloud_length) < clear_length ? Sky::clear : Sky::cloudy;
    const std::vector<Point> points = night.expose(sky);
    on.linker.push(points);
    off.linker.push(points);
    call_both([&](Linker &linker) { return linker.end_frame(start_time + 10.0 * frame, sky); });
    if (frames_per_request > 0 && (frame + 1) % frames_per_request == 0) {
      call_both([](Linker &linker) { return linker.release_now(); });
    }
  }
  call_both([](Linker &linker) { return linker.finish(); });

  on.print_cost("With slow tracks", frames);
  off.print_cost("Without", frames);
  check_rules(on.tracks, default_settings());
  check_score(on.ordinary, night);
  expect(std::equal(on.ordinary.begin(), on.ordinary.end(), off.tracks.begin(), have_same_points),
         "slow tracks don't change an ordinary one");

  std::printf("%zu slow tracks.\n", on.tracks.size() - on.ordinary.size());
  for (const Track &track : on.tracks) {
    expect(track.kind == Kind::ordinary || main_source(track, night).first != not_a_mover, "slow tracks are true");
  }
}
