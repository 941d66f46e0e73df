// Why a packet can be refused as soon as it has read back too much.
part of checks

// Once the count of read-backs is over a limit, it stays over.
proof fn asked_so_far(
  all: [Timed<List<Message>>],
  done: Int,
  at: Int,
  addresses: [meaning.Address],
) {
  require 0 <= done < all.size, 0 <= at < all[done].item.size
  claim all[..done].sum(cue => total_asked(cue.item, addresses))
      + total_asked(all[done].item[..at + 1], addresses)
    <= all.sum(cue => total_asked(cue.item, addresses))
}
