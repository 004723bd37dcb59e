fn report_of(outcomes: [Reason?]) -> Report {
  position = Position { azimuth: 0, elevation: 0 }
  seconds = outcomes.map(lost => Second { position, cable_twist: 0, pointing_error: 0.0, lost })
  Report.of(Plan { starting_turn: 0, fits: true, azimuths: [], elevations: [] }, seconds, [])
}

test "lost seconds join up until one is tracked or the reason changes" {
  report = report_of([:slewing, :slewing, none, :slewing, :outrun, :outrun])
  expect report.tracked_seconds == 1
  expect report.losses == [
    Loss { start: 0, end: 2, reason: :slewing },
    Loss { start: 3, end: 4, reason: :slewing },
    Loss { start: 4, end: 6, reason: :outrun },
  ]
}
