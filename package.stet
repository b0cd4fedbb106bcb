stet 55 sha384:26ddffcae810c9e652173bd82c143449b901fbec22662ef3d37be99e9c436ea6b13803723d2f2c6d0cbd96cded67af8a

// All that this program may access. If its code needs more, stet check says what to add.
limits src/main.stet
  // The folders above the surveyed one count too, up to the root.
  may read anything
  // Only the scan can get at a path that comes from the disk, and only to look it up.
  only src/scan/lookup may use system.any_path
  only src/scan, src/scan/ may use src/scan/
  // Nothing reads what's in a file, apart from the two lists of accounts and the list of mounts.
  only src/accounts, src/mounts may use Fs.read
