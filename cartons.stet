// Writes citrus carton records as small QR symbols, and reads them back from sampled grids.
