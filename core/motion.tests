fn seen(time: F64, x: F64, y: F64) -> Detection {
  Detection { frame: 0, index: 0, time, position: Point { x, y } }
}

test "a fit matches one that was worked by hand" {
  detections = [seen(0.0, 0.0, 5.0), seen(1.0, 5.0, 3.0), seen(2.0, 4.0, 1.0)]
  motion = fit(detections)
  expect motion == Motion { time: 1.0, position: Point { x: 3.0, y: 3.0 }, vx: 2.0, vy: -2.0 }
  expect detections.map(detection => motion.residual(detection)) == [1.0, 2.0, 1.0]
  expect motion.rms_residual(detections) == F64(2).sqrt()
  expect motion.fits(detections, 2.0) and not motion.fits(detections, 1.999)
}

test "a fast object is fitted exactly at uneven Unix times" {
  start = 1_800_000_000.0
  detections = [0.0, 0.25, 1.0].map(t => seen(start + t, 3000.0 * t, 7.0 - 4000.0 * t))
  expect fit(detections).fits(detections, 1e-9)
}

test "no nearby motion fits better" (places: [(i8, i8); 5]) {
  detections = List.filled_by(5, i => seen(F64(i * i), F64(places[i].0), F64(places[i].1)))
  best = fit(detections)
  for step in [-0.01, 0.01] {
    others = [
      Motion { ..best, vx: best.vx + step },
      Motion { ..best, vy: best.vy + step },
      Motion { ..best, position: Point { ..best.position, x: best.position.x + step } },
      Motion { ..best, position: Point { ..best.position, y: best.position.y + step } },
    ]

    expect others.all(other => other.rms_residual(detections) > best.rms_residual(detections))
  }
}

test "a fit that overflows fits nothing" {
  detections = [seen(0.0, 1e308, 0.0), seen(1.0, 1.2e308, 0.0), seen(2.0, 1.4e308, 0.0)]
  expect not fit(detections).fits(detections, F64.max_value())
}

test "the speed is right when a time squared would overflow or vanish" {
  step = each(1e160, 1e-160)
  detections = [0.0, 1.0, 2.0].map(n => seen(n * step, n, 0.0))
  expect (fit(detections).vx * step - 1.0).abs() < 1e-15
}
