#!/bin/sh
# Builds the crate, and runs the Rust caller and its tests.
set -e

stet build --lib rust garden.stet -o dist/rust
cargo test --offline --quiet --manifest-path hosts/rust/Cargo.toml
cargo run --offline --quiet --manifest-path hosts/rust/Cargo.toml >/dev/null
