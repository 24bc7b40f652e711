// The linker as a C++17 class, which frees its own memory and throws on errors. skylink.h, which the
// build writes, documents each call, setting and field.
#pragma once

#include <stdexcept>
#include <string>
#include <type_traits>
#include <vector>

// Otherwise the C types are hidden, and g++ warns about every class that holds one.
#ifndef STET_HIDES_NOTHING
#define STET_HIDES_NOTHING
#endif
#include "skylink.h"

namespace skylink {

using Point = skylink_Point;
using Detection = skylink_Detection;
using Motion = skylink_Motion;
using Settings = skylink_Settings;

enum class Sky : skylink_Sky { clear = skylink_Sky_clear, cloudy = skylink_Sky_cloudy };

enum class Kind : skylink_Kind { ordinary = skylink_Kind_ordinary, slow = skylink_Kind_slow };

struct Track {
  Motion motion;
  double rms_residual;
  std::vector<Detection> detections;
  Kind kind = Kind::ordinary;

  Point position_at(double time) const { return skylink_Motion_position_at(&motion, time); }
};

// An argument was bad. Nothing has changed, and the linker can go on.
struct Refused : std::invalid_argument {
  using std::invalid_argument::invalid_argument;
};

// The library ran out of memory, or found a bug in itself. The tracks that it hadn't released are
// lost, and every later call on that linker throws this too. Make a new one.
struct Stopped : std::runtime_error {
  using std::runtime_error::runtime_error;
};

inline Settings default_settings() { return skylink_default_settings(); }

// Use each linker from one thread at a time. Different linkers share nothing.
class Linker {
 public:
  // `memory_limit` is in bytes, and 0 means none.
  explicit Linker(const Settings &settings = default_settings(), size_t memory_limit = 0) {
    memory_.heap.limit = memory_limit;
    skylink_LinkerOrBadSetting made;
    check(skylink_try_Linker_new(heap(), &settings, &made));
    if (made.kind == skylink_LinkerOrBadSetting_failed) {
      skylink_Text message;
      check(skylink_try_describe_bad_setting(heap(), made.failed, &message));
      refuse(message);
    }
    linker_ = made.ok;
  }

  Linker(const Linker &) = delete;
  Linker &operator=(const Linker &) = delete;

  void push(const Point *points, size_t count) {
    skylink_NothingOrRefusal result;
    check(skylink_try_Linker_push(heap(), &linker_, {points, count}, &result));
    if (result.kind == skylink_NothingOrRefusal_failed) refuse(result.failed);
  }

  void push(const std::vector<Point> &points) { push(points.data(), points.size()); }

  void push(double x, double y) {
    const Point point{x, y};
    push(&point, 1);
  }

  // Takes a literal 0 for a coordinate, and not for a null pointer. `push(NULL, size)` is still a
  // batch. C++ can't tell that from 0L with a size_t.
  template <class X, class Y,
            std::enable_if_t<std::is_integral_v<X> && std::is_arithmetic_v<Y> &&
                                 !(std::is_same_v<X, decltype(NULL)> && std::is_same_v<Y, size_t>),
                             bool> = true>
  void push(X x, Y y) {
    push(double(x), double(y));
  }

  [[nodiscard]] std::vector<Track> end_frame(double time, Sky sky = Sky::clear) {
    skylink_TrackListOrRefusal result;
    check(skylink_try_Linker_end_frame(heap(), &linker_, time, skylink_Sky(sky), &result));
    return take_tracks(result);
  }

  void discard_frame() { check(skylink_try_Linker_discard_frame(heap(), &linker_)); }

  [[nodiscard]] std::vector<Track> release_now() {
    skylink_TrackListOrRefusal result;
    check(skylink_try_Linker_release_now(heap(), &linker_, &result));
    return take_tracks(result);
  }

  [[nodiscard]] std::vector<Track> finish() {
    skylink_TrackListOrRefusal result;
    check(skylink_try_Linker_finish(heap(), &linker_, &result));
    return take_tracks(result);
  }

  std::vector<Point> stars() {
    skylink_PointList list;
    check(skylink_try_Linker_stars(heap(), &linker_, &list));
    std::vector<Point> points(list.data, list.data + list.size);
    check(skylink_try_drop_PointList(heap(), &list));
    return points;
  }

  // The bytes that the library holds for this linker.
  size_t memory_used() const { return memory_.heap.size; }

 private:
  // Freeing the heap frees the linker too. It's a member so that a constructor that throws frees it.
  struct Memory {
    skylink_Heap heap{};
    ~Memory() { skylink_free_heap(&heap); }
  };

  skylink_Heap *heap() { return &memory_.heap; }

  static void check(skylink_TryStatus status) {
    if (status == skylink_HEAP_LOST) throw Stopped("an earlier call stopped this linker");
    if (status == skylink_HEAP_BUSY) throw std::logic_error("another call is using this linker");
    if (status != skylink_RETURNED) throw Stopped(skylink_stopped());
  }

  [[noreturn]] void refuse(const skylink_Refusal &refusal) {
    skylink_Text message;
    check(skylink_try_Refusal_message(heap(), &refusal, &message));
    refuse(message);
  }

  [[noreturn]] void refuse(skylink_Text &message) {
    const std::string text(message.data, message.size);
    check(skylink_try_drop_Text(heap(), &message));
    throw Refused(text);
  }

  std::vector<Track> take_tracks(skylink_TrackListOrRefusal &result) {
    if (result.kind == skylink_TrackListOrRefusal_failed) refuse(result.failed);

    std::vector<Track> tracks;
    for (size_t i = 0; i < result.ok.size; i++) {
      const skylink_Track &track = result.ok.data[i];
      const Detection *first = track.detections.data;
      tracks.push_back(
          {track.motion, track.rms_residual, {first, first + track.detections.size}, Kind(track.kind)});
    }
    check(skylink_try_drop_TrackList(heap(), &result.ok));
    return tracks;
  }

  Memory memory_;
  skylink_Linker linker_;
};

}  // namespace skylink
