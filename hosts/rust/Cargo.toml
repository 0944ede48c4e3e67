[package]
name = "column"
version = "0.1.0"
edition = "2021"

[dependencies]
stet_hourglass = { path = "../../dist/rust" }
