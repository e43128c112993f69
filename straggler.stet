// A ring allocator for blocks that are freed in roughly arrival order.

pub module
