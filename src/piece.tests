// Files in the wild hold these fingerprints, so they must never change. This one is from sha256sum.
expect fingerprint("a", [:lines("x\n"), :slot(Slot { name: "b", indent: "" })])
  == 0xce54b6a40fff9479

expect fingerprint("", [:lines("x\n"), :lines("y\n")]) == fingerprint("", [:lines("x\ny\n")])
