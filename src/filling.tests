test "a new batch doesn't take a full tree for a young one, and split all of its buckets" {
  limits = Limits { memory_bytes: 1 << 30 }
  with Memory = Meter { resident: 1 << 30 } {
    batch = Batch.new(Setup { layout: Layout.tallied(), hasher: Hasher.new(1), limits })
    expect batch.split_at().in_memory == limits.bucket_bytes
  }
}
