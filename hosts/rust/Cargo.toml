[package]
name = "site_builder"
version = "0.1.0"
edition = "2021"
publish = false

[dependencies]
stet_srcset = { path = "../../dist/rust" }
