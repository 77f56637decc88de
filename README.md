# Carton Code Squares
A library for C that writes citrus carton records as small QR symbols, and reads them back.
