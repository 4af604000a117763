# Find my page in audio

A library for Rust servers that finds where a passage of a book is read in its recording.
