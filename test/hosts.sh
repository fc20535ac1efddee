#!/bin/sh
# Builds the library as a crate, and runs the Rust caller's tests. It runs in the package's folder.
set -eu

stet build --lib rust srcset.stet -o dist/rust
cargo test --offline --quiet --manifest-path hosts/rust/Cargo.toml

# README.md has to show the example as it is, and what it really prints.
readme_block() { sed -n "/^\`\`\`$1\$/,/^\`\`\`\$/p" README.md | sed '1d;$d'; }
readme_block rust | diff - hosts/rust/examples/page.rs
mkdir -p tmp
cargo run --offline --quiet --manifest-path hosts/rust/Cargo.toml --example page > tmp/page.txt
readme_block text | diff - tmp/page.txt
