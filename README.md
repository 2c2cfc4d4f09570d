# Reprint or Wait

An HTTP service on Postgres that estimates how many copies of a book are unsold in shops, and tells
its publisher whether to reprint, wait for returns, or ask particular shops for their surplus.
