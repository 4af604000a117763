#!/bin/sh
# Builds the crate, and runs the Rust caller and its tests. It runs in the package's folder.
set -eu

stet build --lib rust findmypage.stet -o dist/rust
cd hosts/rust
cargo test --offline --quiet
cargo run --offline --quiet -- ferry.txt "Marta told him" | grep confirmed
cargo run --offline --quiet -- ferry.txt --at 0:01:40 | grep 'told him to hush.* confirmed'

# README.md's command prints just what README.md shows.
printed=$(cargo run --offline --quiet -- ferry.txt "At dusk" "Marta told him" --at 0:01:40)
test "$printed" = "$(sed -n '/^```text$/,/^```$/p' ../../README.md | grep -v '^```')"
