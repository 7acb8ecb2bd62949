stet 55 sha384:26ddffcae810c9e652173bd82c143449b901fbec22662ef3d37be99e9c436ea6b13803723d2f2c6d0cbd96cded67af8a

// All that this program may access. If its code needs more, stet check says what to add.
limits src/main.stet
  may read args
  may edit $--out
  only src/main may use files

// A script, which runs the built program in an empty folder.
limits test/pictures.stet
  may edit .
  may run $PROGRAM *
  only test/pictures may use files

// Another, which also has sh write the example town and city there.
limits test/example_maps.stet
  may edit .
  may run $PROGRAM *, sh make-town.sh ., sh make-city.sh .
  only test/example_maps may use files
