Low in the east: tracked 531 of 531 s
  starts on turn 0 and fits, with up to 155 degrees of cable twist
  at most 0.029 degrees off while tracking
Across the north: tracked 565 of 565 s
  starts on turn -1 and fits, with up to 74 degrees of cable twist
  at most 0.019 degrees off while tracking
Nearly overhead: tracked 563 of 589 s
  starts on turn -1 and fits, with up to 180 degrees of cable twist
  at most 0.033 degrees off while tracking
  lost from 291 to 317 s: outrun
Across the south: tracked 508 of 565 s
  starts on turn 0 and can't fit, with up to 171 degrees of cable twist
  at most 0.035 degrees off while tracking
  lost from 268 to 325 s: unwinding the cables
Through a squall: tracked 377 of 531 s
  starts on turn -1 and fits, with up to 85 degrees of cable twist
  at most 0.146 degrees off while tracking
  lost from 164 to 179 s: flexing
  lost from 179 to 295 s: sheltering from a storm
  lost from 295 to 318 s: slewing to the satellite
  retreated from 179 to 295 s, and was stowed at 202 s
Nearly overhead, if it may tip: tracked 577 of 589 s
  starts tipped on turn -1 and fits, with up to 31 degrees of cable twist
  crosses the zenith from 291 to 300 s
  at most 0.082 degrees off while tracking
  lost from 291 to 303 s: crossing the zenith
Across the south, if it may tip: tracked 565 of 565 s
  starts tipped on turn -1 and fits, with up to 74 degrees of cable twist
  at most 0.033 degrees off while tracking
