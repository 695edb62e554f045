# Print Shop Batcher

An HTTP service that queues uploaded print jobs, and batches them by stock and finishing. SPEC.md
says what it's to do.
