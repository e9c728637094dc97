stet 55 sha384:26ddffcae810c9e652173bd82c143449b901fbec22662ef3d37be99e9c436ea6b13803723d2f2c6d0cbd96cded67af8a

// The network's types and the high/low rule. It has no grants, so it can only compute.
folder src/checker restricted

// The journal that keeps the register in files.
folder src/store trusted

// Amendments, and the command that planners run.
folder src/planner trusted

// All that this program may access. If its code needs more, stet check says what to add.
limits src/main.stet
  may read args, /dev/null  // That stands in for a missing file of the log.
  may edit $1
  only src/store/ may use files except files.read
