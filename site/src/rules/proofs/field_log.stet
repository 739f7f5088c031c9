// A log keeps each of its networks. These show that its entries alone decide them.
part of field_log

proof fn replays(log: Log, count: Size) {
  require count <= log.entries.size
  decreases count
  claim procedure.leads_to(
    as_built,
    log.entries.map(entry => entry.move)[..count],
    log.networks[count],
  )

  if count > 0 { replays(log, count - 1) }
}

proof fn agree(a: Log, b: Log, count: Size) {
  require count <= a.entries.size and count <= b.entries.size
  require every i in 0..count { a.entries[i] == b.entries[i] }
  decreases count
  claim a.networks[count] == b.networks[count]

  if count > 0 { agree(a, b, count - 1) }
}
