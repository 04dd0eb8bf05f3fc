// A plain version of a file, written from the rules in SPEC.md, README.md and NOTES.md. It decides
// for itself what's packed, and shares nothing with a volume but the coder.
import ../src/coder
import ./forge { ForgedCluster, ForgedFile }

pub data Rules { block_size: Size, cluster_size: Size, give_up_after: Size }

pub data PlainCluster { size: Int, block_count: Int, is_packed: Bool }

pub data PlainFile {
  bytes: List<u8> = [],
  clusters: List<PlainCluster> = [],
  is_given_up: Bool = false,
}

pub fn PlainFile.used_blocks(self) -> Int { @clusters.sum(cluster => cluster.block_count) }

// Writes as if there were always room, and returns how many clusters were worth trying to pack.
pub fn PlainFile.write(edit self, rules: Rules, offset: Size, bytes: [u8]) -> Size {
  if bytes.is_empty() { return 0 }
  changed_from = min(offset, @bytes.size)
  @bytes.grow_to(offset + bytes.size, 0)
  @bytes[offset..offset + bytes.size].copy_from(bytes)

  var tries = 0
  for index in changed_from / rules.cluster_size..=(offset + bytes.size - 1) / rules.cluster_size {
    if index == @clusters.size {
      @clusters.push(PlainCluster { size: 0, block_count: 0, is_packed: false })
    }

    last_byte = (index + 1) * rules.cluster_size - 1
    is_sampled = index % 8 == 7 and changed_from <= last_byte < offset + bytes.size
    is_all_set = changed_from <= index * rules.cluster_size and last_byte < offset + bytes.size
    had_failed = @clusters[index].size == rules.cluster_size and not @clusters[index].is_packed
    (after, was_tried) = @stored_afresh(rules, index, is_sampled)
    tries += Int(was_tried)
    @clusters[index] = after
    if is_sampled and after.is_packed { @is_given_up = false }
    if @ends_a_row(rules, index) and (is_all_set or not had_failed) { @is_given_up = true }
  }

  tries
}

// Whether this cluster is the last of enough full raw ones to give up for.
fn PlainFile.ends_a_row(self, rules: Rules, index: Size) -> Bool {
  row = @clusters[..index + 1].last_items(rules.give_up_after)
  failures = row.count(cluster => cluster.size == rules.cluster_size and not cluster.is_packed)
  failures == rules.give_up_after
}

// Returns how many clusters were worth trying to pack. `stored` is what the cluster that's cut had
// in its blocks, which a forged image can choose.
pub fn PlainFile.truncate(edit self, rules: Rules, size: Size, stored: [u8]) -> Size {
  if size >= @bytes.size { return 0 }
  @bytes.truncate(size)
  @clusters.truncate(size.ceil_div(rules.cluster_size))
  tries = if size % rules.cluster_size == 0 { 0 } else { @store_cut_cluster(rules, stored) }
  if not @has_row(rules) { @is_given_up = false }
  tries
}

pub fn PlainFile.has_row(self, rules: Rules) -> Bool {
  for index in 0..@clusters.size {
    if @ends_a_row(rules, index) { return true }
  }

  false
}

// Returns how many clusters were worth trying to pack.
pub fn PlainFile.squeeze(edit self, rules: Rules) -> Size {
  var tries = 0
  for index, bytes in @bytes.chunks(rules.cluster_size).list() {
    if @clusters[index].is_packed or bytes.size <= rules.block_size { continue }
    tries += 1
    block_count = packed(bytes).size.ceil_div(rules.block_size)
    if block_count < @clusters[index].block_count {
      @clusters[index] = PlainCluster { size: bytes.size, block_count, is_packed: true }
    }
  }

  tries
}

// The cluster that's cut never takes more blocks than it had. Returns 1 if it's tried.
fn PlainFile.store_cut_cluster(edit self, rules: Rules, stored: [u8]) -> Size {
  last = @clusters.size - 1
  (after, was_tried) = @stored_afresh(rules, last, is_sampled: false)
  @clusters[last] = if after.block_count <= @clusters[last].block_count {
    after
  } else {
    block_count = least_size_when_cut(stored, after.size).ceil_div(rules.block_size)
    PlainCluster { size: after.size, block_count, is_packed: true }
  }

  Int(was_tried)
}

// How short packed bytes can be made if they need give only `size` bytes, and all but the last of
// the steps that are left stay as they are. This goes by FORMAT.md.
fn least_size_when_cut(stored: [u8], size: Int) -> Int {
  var at = 0, done = 0
  loop {
    start = at
    at += 1
    literals = take_count(Int(stored[start]) / 16, stored, edit at)
    with_no_match = start + 1 + count_width(size - done) + size - done
    done += literals
    if done >= size { return with_no_match }
    at += literals + 2
    with_match = at + count_width(size - done - 4)
    done += 4 + take_count(Int(stored[start]) % 16, stored, edit at)
    if done >= size { return min(with_no_match, with_match) }
  }
}

fn take_count(bits: Int, stored: [u8], edit at: Int) -> Int {
  if bits < 15 { return bits }
  at += 1
  if stored[at - 1] < 255 { return 15 + Int(stored[at - 1]) }
  at += 2
  15 + Int(stored.load_le16(at - 2))
}

fn count_width(count: Int) -> Int {
  if count < 15 { 0 } else if count < 15 + 255 { 1 } else { 3 }
}

// How a cluster is stored now that its bytes have changed, and whether packing is tried.
fn PlainFile.stored_afresh(
  self,
  rules: Rules,
  index: Size,
  is_sampled: Bool,
) -> (PlainCluster, Bool) {
  bytes = @bytes[index * rules.cluster_size..].first_items(rules.cluster_size)
  raw_count = bytes.size.ceil_div(rules.block_size)
  is_tried = raw_count > 1 and (@clusters[index].is_packed or not @is_given_up or is_sampled)
  block_count = if is_tried {
    min(packed(bytes).size.ceil_div(rules.block_size), raw_count)
  } else {
    raw_count
  }

  (PlainCluster { size: bytes.size, block_count, is_packed: block_count < raw_count }, is_tried)
}

fn packed(bytes: [u8]) -> List<u8> {
  var out = List.filled(2 * bytes.size + 8, u8(0))
  size = coder.pack(bytes, edit out) else panic("packing never doubles its input")
  out.truncate(size)
  out
}

// The file as an image should have it, worked out from its present bytes alone. That can't be done
// if its last cluster was cut where it packs worse, and so has kept some of its earlier packing.
pub fn PlainFile.saved(self, rules: Rules, name: Str) -> ForgedFile? {
  var clusters = List<ForgedCluster>()
  for index, cluster in @clusters {
    bytes = @bytes[index * rules.cluster_size..][..cluster.size]
    stored = if cluster.is_packed { packed(bytes) } else { bytes.list() }
    if stored.size > cluster.block_count * rules.block_size { return none }
    clusters.push(ForgedCluster {
      size: u32(cluster.size),
      block_count: u32(cluster.block_count),
      is_packed: u8(cluster.is_packed),
      stored,
    })
  }

  ForgedFile { name: name.bytes, size: u64(@bytes.size), is_given_up: u8(@is_given_up), clusters }
}
