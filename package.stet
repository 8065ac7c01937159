stet 55 sha384:26ddffcae810c9e652173bd82c143449b901fbec22662ef3d37be99e9c436ea6b13803723d2f2c6d0cbd96cded67af8a

// All that this program may access. If its code needs more, stet check says what to add.
limits src/main.stet
  may read /proc/self/fdinfo
  may edit $TMPDIR, /tmp
  may run /proc/self/exe helper *
  only src/helper may use src/kernel.Kernel
  // The stage and its helpers can't copy from the model, or their agreement would mean nothing.
  only src/main, src/game, src/grading, src/student, src/inventor, src/improviser may use src/model.stet

foreign src/kernel trusted
