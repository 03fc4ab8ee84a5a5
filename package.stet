stet 55 sha384:26ddffcae810c9e652173bd82c143449b901fbec22662ef3d37be99e9c436ea6b13803723d2f2c6d0cbd96cded67af8a

// A cue file names the programs that simulate its axes, so they can't be listed here.
limits src/main.stet
  may read args
  may run anything
  only src/simulators, src/logging may use exec.any_program, programs except Exec.inherited
  only src/gather may use Exec.inherited
