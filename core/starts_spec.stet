// Defines which tracks have to start, and which frames have to be kept for them.

part of starts

// The link's two points can be the second and third of a track that starts in this frame.
pub spec fn Window.is_due(self, link: Link, frame: Frame, ledger: Ledger) -> Bool {
  any middle in @recent { @is_due_from(middle, link, frame, ledger) }
}

spec fn Window.is_due_from(self, middle: Recent, link: Link, frame: Frame, ledger: Ledger) -> Bool {
  reach = ledger.settings.max_speed * (frame.time - middle.frame.time)
  is_in_reach(middle.slot, @next_slot(frame.sky), ledger.settings.max_misses)
    and any third in frame.detections {
      any second in middle.frame.detections {
        link == (second.id(), third.id())
          and is_near(second.position, third.position, reach)
          and @can_start(middle, second, third, ledger)
      }
    }
}

spec fn ends_any(tracks: [Tentative], link: Link) -> Bool {
  any track in tracks { last_link(track) == link }
}

// An earlier frame has a point that makes the pair a track.
spec fn Window.can_start(
  self,
  middle: Recent,
  second: Detection,
  third: Detection,
  ledger: Ledger,
) -> Bool {
  opaque
  ledger.is_free(second) and any earlier in @recent {
    is_in_reach(earlier.slot, middle.slot, ledger.settings.max_misses)
      and nearest_free(earlier.frame, fit([second, third]), ledger) is some(first)
      and is_steady([first, second, third], ledger.settings.fit_tolerance)
  }
}

// Three free points that fit, of which two are in the window and the last is in the frame.
pub spec fn Window.is_start(self, track: Tentative, frame: Frame, ledger: Ledger) -> Bool {
  track.detections is [first, second, third]
    and @has(first)
    and ledger.is_free(first)
    and @has(second)
    and ledger.is_free(second)
    and frame.has(third)
    and is_steady(track.detections, ledger.settings.fit_tolerance)
    and track.misses == 0
}

// It has counted the frame, and still has every frame that a later track could start from.
pub spec fn Window.has_added(self, frame: Frame, before: Window, max_misses: Int) -> Bool {
  all = before.recent + [Recent { frame, slot: before.next_slot(frame.sky) }]
  @frame_count == before.frame_count + 1
    and @clear_count == before.clear_count + (if frame.sky is :clear { 1 } else { 0 })
    and every recent in all {
      if @could_need(recent.slot, all, max_misses) {
        any kept in @recent { identical(kept, recent) }
      }
    }
}

spec fn Window.could_need(self, slot: Slot, all: [Recent], max_misses: Int) -> Bool {
  any middle in all {
    (slot == middle.slot or is_in_reach(slot, middle.slot, max_misses)) and any later: Slot {
      @is_to_come(later) and is_in_reach(middle.slot, later, max_misses)
    }
  }
}

spec fn Window.is_to_come(self, slot: Slot) -> Bool {
  0 <= slot.clear_before - @clear_count <= slot.frames_before - @frame_count
}

pub spec fn has_link(track: Tentative, link: Link) -> Bool {
  track.last().id() == link.1 and any detection in track.detections { detection.id() == link.0 }
}
