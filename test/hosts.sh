#!/bin/sh
# Builds the library for Rust, and runs the Rust caller's tests. It runs in the package's folder.
set -e

stet build --lib rust focus_stack.stet -o dist/rust
cargo test --release --offline --quiet --manifest-path hosts/rust/Cargo.toml
