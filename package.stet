stet 55 sha384:26ddffcae810c9e652173bd82c143449b901fbec22662ef3d37be99e9c436ea6b13803723d2f2c6d0cbd96cded67af8a

// All that this program may access. If its code needs more, stet check says what to add.
limits src/main.stet
  // A rescued world goes beside the file that's named, in any folder, and no narrower entry covers
  // that. The claims in src/main.stet and src/view.stet say which files are written.
  may edit anything
  only src/rescue, src/safe_file may use files
  only src/save_file may use src/safe_file.stet
  only src/speciation may use src/creature.Creature.join_species

// The script spoils a save behind the program's back.
limits test/run.stet
  only test/run may use files

// The script writes a long world for the program to open.
limits slow/long_timeline.stet
  only slow/long_timeline may use files

// So does this one.
limits slow/large_world.stet
  only slow/large_world may use files
