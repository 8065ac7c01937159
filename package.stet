stet 55 sha384:26ddffcae810c9e652173bd82c143449b901fbec22662ef3d37be99e9c436ea6b13803723d2f2c6d0cbd96cded67af8a

// All that this program may access. If its code needs more, stet check says what to add.
limits src/main.stet
  may read /proc/self/fdinfo, args
  may edit $TMPDIR, /tmp, $--record
  may run /proc/self/exe helper *
  only src/helper may use src/kernel.Kernel
  // The stage and its helpers can't copy from the model, even by way of a module that uses it, and
  // the game can't swap in another stage. Otherwise their agreement would mean nothing.
  only src/main, src/game, src/grading, src/student, src/inventor, src/improviser may use src/model.stet, src/game.stet, src/grading.stet, src/student.stet, src/inventor.stet, src/improviser.stet
  only src/main may use src/stage.Stage.implement

foreign src/kernel trusted
