// The sales file is read a chunk at a time, and may change between any two reads.

// How much of it is handled between two looks at anything else.
pub const chunk_bytes = 1 << 20

// The sales file no longer has the bytes that were read from it.
pub data FileChanged {}
