stet 55 sha384:26ddffcae810c9e652173bd82c143449b901fbec22662ef3d37be99e9c436ea6b13803723d2f2c6d0cbd96cded67af8a

// All that this program may access. If its code needs more, stet check says what to add.
limits src/main.stet
  // Listing just the inputs would refuse a link out of OUT. Claims in main.stet say what's read.
  may read anything
  // Keep this to OUT, by rule 6, though an OUT that's named through a link inside itself is refused.
  may edit $2

foreign src/legacy sandboxed
