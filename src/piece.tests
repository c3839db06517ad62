// Files in the wild hold these fingerprints, so they must never change. This one is from sha256sum.
expect fingerprint("a", [:lines("x\n"), :slot(Slot { name: "b", indent: "" })])
  == 0xce54b6a40fff9479

expect fingerprint("", [:lines("x\n"), :lines("y\n")]) == fingerprint("", [:lines("x\ny\n")])

// No test can make two fingerprints collide, so these try the comparison that would catch it.
fn slot(name: Str, indent: Str = "") -> Piece { :slot(Slot { name, indent }) }

expect are_alike([:lines("x\r\ny\n"), slot("a", " ")], [:lines("x\n"), :lines("y\n"), slot("a")])
expect not are_alike([:lines("x\n")], [:lines("x \n")])
expect not are_alike([slot("a")], [slot("b")])
expect not are_alike([:lines("x\n"), slot("a")], [slot("a"), :lines("x\n")])
