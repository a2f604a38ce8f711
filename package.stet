stet 55 sha384:26ddffcae810c9e652173bd82c143449b901fbec22662ef3d37be99e9c436ea6b13803723d2f2c6d0cbd96cded67af8a

// All that this program may access. If its code needs more, stet check says what to add.
limits src/main.stet
  may edit args
  may read /proc
  may run anything
  only src/commands, src/deputy may use exec.any_program
  only src/descriptors may use system.any_setting

  // Only a command's own wrapper or keeper can signal it. Nothing here can signal a stranger.
  nobody may use ProcessControl, Exec.signal_adopted
  only src/commands, src/deputy may use Exec.signal
