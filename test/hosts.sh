#!/bin/sh
set -e

# Builds the crate, and runs the tests of its Rust caller, which include README.md's examples.
stet build --lib rust hourglass.stet -o dist/rust
cargo test --offline --quiet --manifest-path hosts/rust/Cargo.toml
