stet 55 sha384:26ddffcae810c9e652173bd82c143449b901fbec22662ef3d37be99e9c436ea6b13803723d2f2c6d0cbd96cded67af8a

// All that this program may access. A process's files may be anywhere, so reading isn't limited.
limits src/main.stet
  may read anything
  may run readlink -z -- *
  only src/host may use files, programs, system.any_path, exec.any_argument
