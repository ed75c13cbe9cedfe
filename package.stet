stet 55 sha384:26ddffcae810c9e652173bd82c143449b901fbec22662ef3d37be99e9c436ea6b13803723d2f2c6d0cbd96cded67af8a

// All that this program may access. If its code needs more, stet check says what to add.
limits src/main.stet
  // With any less, the input couldn't be reached by a link that's inside --out-dir.
  may read anything
  // Locking --out-dir takes the right to edit all of it. If it were listed as $--out-dir, it
  // couldn't be named by a link that's inside it, such as one to ".".
  may edit args
