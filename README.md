# straggler
A ring allocator for blocks that are freed in roughly arrival order. It steps around long-lived stragglers instead of stalling behind them.
