stet 55 sha384:26ddffcae810c9e652173bd82c143449b901fbec22662ef3d37be99e9c436ea6b13803723d2f2c6d0cbd96cded67af8a

// All that this program may access. If its code needs more, stet check says what to add.
limits src/main.stet
  may edit args
  may read /proc
  may run anything
  only src/children may use exec.any_program
  only src/descriptors may use system.any_setting

  // It can only signal its own children and their descendants, and never an unrelated process.
  nobody may use ProcessControl, Exec.signal_adopted
  only src/children may use Exec.signal

  // A reader's wrapper and keeper start and signal its command, and maintain its job or its deputy.
  only src/keeper, src/supervisor, src/deputy may use src/children.stet except src/children.check_runnable
