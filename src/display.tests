import codec

// The claims on the warning lists rely on this, to show each file on a line of its own.
test "a name is shown on one line, and gives back its bytes" (raw: List<u8>) {
  shown = name(system.decode_file_name(raw))
  var restored = List<u8>()
  for index, part in shown.split('\\').list() {
    if index > 0 { restored.append(codec.from_hex(part[1..3]) else []) }
    restored.extend(if index > 0 { part[3..] } else { part })
  }

  expect restored == raw and not shown.has('\n')
}
