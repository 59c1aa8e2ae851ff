stet 55 sha384:26ddffcae810c9e652173bd82c143449b901fbec22662ef3d37be99e9c436ea6b13803723d2f2c6d0cbd96cded67af8a

// All that this program may access.
limits src/main.stet
  may read args
  may edit $--data, data

// The layers. A restricted folder can only compute, so the ratings can't depend on a file or a clock.
folder src/rating restricted
folder src/storage trusted
folder src/command trusted
