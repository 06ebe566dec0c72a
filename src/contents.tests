// A block's contents. There are few, so that different files often have the same ones.
type Block = hole | written_zeros | starts_with_one | ends_with_one

// `cut` bytes are missing from the end of the last block.
data Layout { blocks: List<Block>, cut: Cut }
type Cut = Int where 0 <= it <= 2

fn Layout.bytes(self) -> List<u8> {
  var bytes = List.filled(@blocks.size * block_bytes, u8(0))
  for index, block in @blocks {
    if block is :starts_with_one { bytes[index * block_bytes] = 1 }
    if block is :ends_with_one { bytes[(index + 1) * block_bytes - 1] = 1 }
  }

  bytes.truncate(max(0, bytes.size - @cut))
  bytes
}

fn Layout.digest(self, zeros: Zeros = :left_out) -> Digest {
  var hash = Hasher(zeros), at = 0
  bytes = @bytes()
  for block in bytes.chunks(block_bytes) {
    if zeros is :hashed or @blocks[at / block_bytes] is not :hole { hash.add(at, block) }
    at += block.size
  }

  hash.finish(bytes.size)
}

test "files of up to four blocks have the same digest just if they have the same bytes" {
  var layouts: List<List<Block>> = [[]]
  for count in 0..4 {
    layouts += layouts
      .filter(blocks => blocks.size == count)
      .flat_map(blocks => Block.all.map(block => blocks + [block]))
  }

  var by_bytes = Map<Digest, Digest>(), by_digest = Map<Digest, Digest>()
  for blocks in layouts {
    for cut in 0..=2 {
      layout = Layout { blocks, cut }
      (plain, digest) = (sha256.sha256(layout.bytes()), layout.digest())
      expect by_bytes.get_or_insert(plain, digest) == digest
      expect by_digest.get_or_insert(digest, plain) == plain
    }
  }
}

test "a digest with its zeros hashed is the one that layouts 1 and 2 saved" (layout: Layout) {
  expect layout.digest(:hashed) == sha256.sha256(concat(["file\n", layout.bytes()]))
}
