import ./helpers { at, drive, fix_at, small_job }

test "a report gives the settings, the totals and every patch" {
  done = [-1000, -1000, 1000, 1000]
  var roller = drive(10m, 3, 8) + [fix_at(11m, 3000, 2000), fix_at(11m + 1s, 5000, 2000)]
  for run, offset in done { roller.extend(drive(1m * (run + 1), 1, 3, offset)) }
  var layer = Layer.new(small_job, 10_000)
  layer.update(drive(0s, 0, 6), roller, at(12m))

  expect compose(layer, PositionLog.new(:truck), PositionLog.new(:roller)) == """
    Coverage report for layer 1
      From the start of the logs to 1970-01-01T00:12:00Z

    Settings
      Road width: 4 m
      Drum width: 2 m
      Spray width: 4 m
      Target: 2 passes
      Speed limit: 5 km/h
      Drying limit: 30 min
      Gap: reports over 3 s or 15 m apart

    Coverage of 10 m: 20% done
      done: 8 m²
      not watered: 16 m²
      damp: 16 m²
      dried out: 0 m²
      drying: 0 m²
      Patch crossings: 88 counted, 8 too fast, 16 on dry gravel

    Logs
      roller: read up to 1970-01-01T00:11:01Z, 5 gaps, 0 bad lines
      truck: read up to 1970-01-01T00:00:06Z, 0 gaps, 0 bad lines

    Stretches with a patch that's short of passes
      0-1 m
      3-10 m

    Counted passes, for each 0.25 m from the left edge to the right
      (. is not rolled, x is rolled but not counted, and + is over 9)
      ................  0-1 m
      2222222222222222  1-3 m
      ....11111111xxxx  3-5 m
      ....11111111....  5-6 m
      ....xxxxxxxx....  6-8 m
      ................  8-10 m

    """
}
